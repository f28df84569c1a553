// One of a customer's own panes.
import widgets/dialog
import ../../share/doubts { doubts, is_very_small }
import ../../share/history { Status }
import ../../share/readings { Line }
import ../../share/stock { glass_title }
import ../../src/panes { OwnPane }
import ./drawing { Drawing }
import ./layout { Shell }
import ./pane_forms { ChangeDetails, ChangeReading, RemeasureCard }
import ./parts { CentimetresNote, DoubtNote, Plate, SafetyNote }
import ./reading_list { ReadingList }
import ./status { History, PartingMessage, StatusBadge, customer_label }

table what_next(status: Status) -> Str {
  :checking    => "The glazier will check your readings. There's nothing for you to do yet."
  :remeasuring => "Only what's circled needs measuring again. Your other readings stand."
  :approved    => "The glazier is happy with your readings. If you change anything now, she'll have to approve it again."
  :cut         => "The glass has been cut, so the figures are locked."
  :cancelled   => "You cancelled this pane, so no glass will be cut."
  :turned_away => "The glazier has turned this pane away, so no glass will be cut."
}

view PaneScreen(id: Text) at "/panes/{id}" in Shell {
  live pane = await Server.panes.one(id)
  live may_change = not @pane.status.is_finished()
  var changing: Line? = none

  <title>{@pane.details.name}</title>
  <main class="flow">
    <header>
      <hgroup>
        <p class="eyebrow"><a href="/panes">"My panes"</a></p>
        <h1>{@pane.details.name}</h1>
      </hgroup>
      <StatusBadge status={@pane.status} label={customer_label(@pane.status)}/>
    </header>
    <div class="spread">
      <div class="stack">
        <p class="lede" role="status">{what_next(@pane.status)}</p>
        if @pane.status.is_settled() {
          <div>
            <p class="eyebrow">"Your glass"</p>
            <p class="lede stock">{glass_title(@pane.approved_glass)}</p>
          </div>
        }
        <PartingMessage history={@pane.history}/>
        if @may_change and is_very_small(@pane.readings) { <CentimetresNote/> }
        for remeasure in @pane.remeasures key remeasure.line {
          <RemeasureCard pane={@pane} remeasure={remeasure}/>
        }
      </div>
      <Plate number={1} caption="Your opening, as you measured it.">
        <Drawing
          entered={@pane.readings.entered()}
          circled={@pane.remeasures.map(it => it.line)}
          on.pick={if @may_change { @changing = value }}
        />
      </Plate>
      <div class="stack">
        <ReadingsPart pane={@pane} on.change={@changing = value}/>
        <DetailsPart pane={@pane}/>
        <History entries={@pane.history}/>
      </div>
    </div>
    if @changing is some(line) {
      <ChangeReading pane={@pane} line={line} on.close={@changing = none}/>
    }
  </main>
}

view ReadingsPart(pane: OwnPane, on.change: Line) {
  <div class="stack part">
    <h2>"Your readings"</h2>
    <ReadingList readings={pane.readings} circled={pane.remeasures.map(it => it.line)}>
      view button(line) {
        if not pane.status.is_finished() {
          <button class="link" aria-label="Change {line.letter}" on.click={on.change(line)}>
            "Change"
          </button>
        }
      }
    </ReadingList>
    for doubt in doubts(pane.readings.entered()) { <DoubtNote doubt={doubt}/> }
  </div>
}

view DetailsPart(pane: OwnPane) {
  var is_editing = false

  fn cancel() {
    question = "Cancel “{pane.details.name}”?"
    detail = "No glass will be cut, and this can't be undone."
    if await dialog.confirm(
      question,
      detail,
      accept: "Cancel it",
      decline: "Keep it",
      is_destructive: true,
    ) {
      await Server.panes.cancel(pane.id)
    }
  }

  <div class="stack part">
    <h2>"Details"</h2>
    <p class="glass-kind">"Glass: {pane.details.glass.title}"</p>
    <p class="place">"Place: {pane.details.place_title()}"</p>
    if pane.details.needs_safety_glass() { <SafetyNote/> }
    if not pane.details.message.is_blank() { <blockquote>{pane.details.message}</blockquote> }
    if not pane.status.is_finished() {
      <div class="row">
        <button on.click={@is_editing = true}>"Change the details"</button>
        <button class="ghost" on.click={await cancel()}>"Cancel this pane"</button>
      </div>
    }
    if @is_editing {
      <ChangeDetails pane={pane} on.close={@is_editing = false}/>
    }
  </div>
}
