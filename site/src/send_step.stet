// The form's last page, where a householder checks their readings, names the pane and sends it.
import router
import widgets/dialog
import widgets/toasts
import ../../share/details { Details, GlassKind, Place, place_wanted }
import ../../share/doubts { doubts, is_very_small }
import ../../share/readings { Line, Readings, complete }
import ../../src/account
import ../../src/panes
import ./figures { PlacesFigure }
import ./parts { CentimetresNote, DoubtNote, Letter, SafetyNote }
import ./sheet
import ./sign_in { SignInForm }
import ./step_page { StepPage }
import ./steps { step_for }

pub view SendStep() {
  // The sheet is blank once it's sent, and the next screen may take a while to come.
  var is_sent = false

  <StepPage step={:send}>
    if @is_sent {
      <p class="lede">"Your readings are with the glazier."</p>
    } else if complete(sheet.entered) is some(readings) {
      <Verdict readings={readings}/>
    } else {
      <MissingReadings/>
    }
    view ending() {
      if not @is_sent and complete(sheet.entered) is some(readings) {
        <SendForm readings={readings} on.sent={@is_sent = true}/>
      }
    }
  </StepPage>
}

view MissingReadings() {
  <p class="lede">"The glazier needs all eight readings. These are still to take:"</p>
  <ul class="list missing">
    for line in Line.all if not sheet.entered.has(line) {
      <li><Letter line={line}/><a href={step_for(line.direction).address()}>{line.title}</a></li>
    }
  </ul>
}

view Verdict(readings: Readings) {
  live doubted = doubts(readings.entered())

  if is_very_small(readings) {
    <CentimetresNote/>
  } else if @doubted.is_empty() {
    <p class="alert success">"All eight readings agree with one another."</p>
  }
  for doubt in @doubted {
    <DoubtNote doubt={doubt}>
      <a href={step_for(doubt.line.direction).address()}>"Check {doubt.line.letter} again"</a>
      ", or send it as it is if you're sure."
    </DoubtNote>
  }
}

const sent_without_change =
  "Sent, but without what you changed while it was on its way. That's still under Measure."

view SendForm(readings: Readings, on.sent) {
  live me = Server.account.me()
  live is_visitor = @me is some(none)
  live typed = sheet.kept.value
  var is_signing_in = false

  action send(details: Details) {
    skip if running

    if @is_visitor {
      @is_signing_in = true
      return
    }

    as_sent = copy sheet.kept.value
    id = await Server.panes.send(details, readings)
    router.push("/panes/{id}")
    if sheet.discard_unless_changed(as_sent) {
      toasts.show("Sent to the glazier.", kind: :success)
    } else {
      toasts.show(sent_without_change, kind: :warning, duration: 0s)
    }

    await on.sent()
  }

  <form data-never-store="" on.submit={send(form)}>
    <div>
      <label>
        "Which window is it?"
        <input
          name="name"
          placeholder="Kitchen, left of the sink"
          autocomplete="off"
          value={@typed.name}
          on.input={sheet.kept.change(it => it.name = value)}
        />
      </label>
    </div>
    <PlaceField/>
    <label>
      "What kind of glass?"
      <select
        name="glass"
        value={@typed.glass}
        on.change={sheet.kept.change(it => it.glass = value)}
      >
        for kind in GlassKind.all { <option value={kind.name}>{kind.title}</option> }
      </select>
    </label>
    <div role="status">
      if @typed.needs_safety_glass() { <SafetyNote/> }
    </div>
    <div>
      <label>
        "Anything the glazier should know?"
        <textarea
          name="message"
          placeholder="Is the frame wood or metal?"
          value={@typed.message}
          on.input={sheet.kept.change(it => it.message = value)}
        ></textarea>
      </label>
    </div>
    <small class="muted">"Nothing has gone to the glazier yet."</small>
    <footer class="row">
      <button type="button" class="ghost" on.click={await start_again()}>"Start again"</button>
      <button class="primary">
        if @is_visitor { "Sign in to send it" } else { "Send to the glazier" }
      </button>
    </footer>
  </form>
  if @is_signing_in {
    <dialog.Dialog aria-label="Sign in" class="sign-in-dialog" on.close={@is_signing_in = false}>
      <SignInForm note="Your readings are kept. You'll come back here to send them."/>
      <button class="ghost" on.click={@is_signing_in = false}>"Not now"</button>
    </dialog.Dialog>
  }
}

view PlaceField() {
  live chosen = Place.from_name(sheet.kept.value.place)

  <fieldset name="place" class="places">
    <legend>"Where is the pane?"</legend>
    <PlacesFigure/>
    <small class="muted">"Pick the first that fits."</small>
    for place in Place.all {
      <label>
        <input
          type="radio"
          name="place"
          value={place.name}
          checked={@chosen == place}
          form-problem={if @chosen is none { place_wanted }}
          on.change={sheet.kept.change(it => it.place = place.name)}
        />
        {place.title}
      </label>
    }
  </fieldset>
}

fn start_again() {
  if await dialog.confirm("Rub out all eight readings?", accept: "Rub out", is_destructive: true) {
    router.push("/")
    sheet.discard()
  }
}
