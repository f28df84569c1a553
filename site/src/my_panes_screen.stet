// The panes that a customer has sent.
import icons { Icon }
import locale
import ../../src/panes { OwnPane }
import ./drawing { Thumbnail }
import ./layout { Shell }
import ./status { StatusBadge, customer_label }

view MyPanes() at "/panes" in Shell {
  live mine = await Server.panes.mine()

  <title>"My panes"</title>
  <main class="flow">
    <header>
      <h1>"My panes"</h1>
      <a class="button primary" href="/"><Icon name={icons.ruler}/>"Measure a window"</a>
    </header>
    if @mine.is_empty() {
      <p class="empty">
        "You haven't sent any panes yet. Once you've measured one, you can follow it here."
      </p>
    }
    <ul class="panes">
      // Those that are waiting for the customer come first.
      for pane in @mine.sorted_by(it => it.status is not :remeasuring) { <PaneCard pane={pane}/> }
    </ul>
  </main>
}

view PaneCard(pane: OwnPane) {
  <li>
    <a class="card" href="/panes/{pane.id}" class.needs-you={pane.status is :remeasuring}>
      <Thumbnail readings={pane.readings}/>
      <div>
        <h2>{pane.details.name}</h2>
        <small class="muted">"Sent {locale.date_time(pane.sent)}"</small>
        <StatusBadge status={pane.status} label={customer_label(pane.status)}/>
      </div>
    </a>
  </li>
}
