// The forms by which a customer changes a pane that they've sent.
import editing { Draft }
import widgets/dialog
import widgets/toasts
import ../../share/details { GlassKind, Place, calls_for_safety_glass }
import ../../share/history { Remeasure }
import ../../share/readings { Length, Line }
import ../../src/panes { OwnPane, Reading }
import ./decisions { deciding_on_reading }
import ./figures { Tapes }
import ./layout { Field }
import ./parts { Letter, MillimetreField, SafetyNote }

fn reading_of(pane: OwnPane, line: Line) -> Reading {
  remeasure = pane.remeasures.first_where(it => it.line == line)
  Reading { pane_id: pane.id, line, length: pane.readings.at(line), remeasure }
}

fn measure(decision: deciding_on_reading, length: Length) {
  await decision.decide(seen => await Server.panes.measure(seen, length))
}

// A reading that the glazier has sent back.
pub view RemeasureCard(pane: OwnPane, remeasure: Remeasure) {
  live line = remeasure.line
  live decision = deciding_on_reading(reading_of(pane, @line))

  // allow(unchecked-edit): the field starts blank, and the decision checks what it replaces.
  <form
    class="card remeasure"
    key="{pane.id} {@line.name}"
    on.submit={
      await measure(@decision, form)
      toasts.show("Your new reading has been sent.", kind: :success)
    }
  >
    <Tapes lines={[@line]}/>
    <div class="stack">
      <h2>"Measure {@line.letter} again"</h2>
      if not remeasure.message.is_blank() { <blockquote>{remeasure.message}</blockquote> }
      <MillimetreField label={@line.title} name="length"><Letter line={@line}/></MillimetreField>
      <small class="muted">
        "You had {pane.readings.at(@line)} mm. If you get the same, send that."
      </small>
      <div><button class="primary">"Send reading {@line.letter}"</button></div>
    </div>
  </form>
}

pub view ChangeReading(pane: OwnPane, line: Line, on.close) {
  live decision = deciding_on_reading(reading_of(pane, line))

  <dialog.Dialog aria-label="Change reading {line.letter}" on.close={on.close()}>
    <form
      on.submit={
        await measure(@decision, form)
        on.close()
      }
    >
      <h2>"Change reading {line.letter}"</h2>
      <p>"{line.title} is {pane.readings.at(line)} mm at present."</p>
      <MillimetreField label="New reading" name="length" autofocus/>
      <SaveButtons pane={pane} on.close={on.close()}/>
    </form>
  </dialog.Dialog>
}

pub view ChangeDetails(pane: OwnPane, on.close) {
  var draft = Draft.of(pane.details)

  <dialog.Dialog aria-label="Details of this pane" on.close={on.close()}>
    <form
      edits={edit @draft}
      key={pane.id}
      on.submit={
        await Server.panes.describe(pane.id, form)
        on.close()
      }
    >
      <h2>"Details of this pane"</h2>
      <Field label="Which window is it?" value={edit @draft.name} autocomplete="off"/>
      <label>
        "Where is the pane?"
        <select value={edit @draft.place}>
          if pane.details.place is none { <option value="">{pane.details.place_title()}</option> }
          for place in Place.all { <option value={place.name}>{place.title}</option> }
        </select>
      </label>
      <small class="muted">"Pick the first that fits."</small>
      <label>
        "What kind of glass?"
        <select value={edit @draft.glass}>
          for kind in GlassKind.all { <option value={kind.name}>{kind.title}</option> }
        </select>
      </label>
      if @draft.glass.value() is some(asked_for)
          and calls_for_safety_glass(asked_for, @draft.place.value()) {
        <SafetyNote/>
      }
      <div>
        <label>
          "Anything the glazier should know?" <textarea value={edit @draft.message}></textarea>
        </label>
      </div>
      <SaveButtons pane={pane} on.close={on.close()}/>
    </form>
  </dialog.Dialog>
}

view SaveButtons(pane: OwnPane, on.close) {
  if pane.status is :approved {
    <p class="alert warning">"This pane is approved. Changing it withdraws that approval."</p>
  }
  <footer>
    <button type="button" on.click={on.close()}>"Leave it"</button>
    <button class="primary">"Save"</button>
  </footer>
}
