// The panes that a customer has sent.
import ../../src/panes
import ./layout { Shell }

view MyPanes() at "/panes" in Shell {
  live mine = await Server.panes.mine()

  <title>"My panes"</title>
  <main class="flow">
    <h1>"My panes"</h1>
    if @mine.is_empty() { <p class="empty">"You haven't sent any panes yet."</p> }
    <ul class="list">
      for pane in @mine { <li>{pane.details.name}</li> }
    </ul>
  </main>
}
