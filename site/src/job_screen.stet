// One pane on the glazier's bench, where she checks it and settles its size.
import editing { Draft }
import widgets/toasts
import ../../share/doubts { doubts, is_very_small }
import ../../share/lean { describe_lean, trusted_lean }
import ../../share/readings { Line }
import ../../src/bench { Job }
import ../../src/workshop { Note }
import ./circles { Circles, SendBackForm }
import ./drawing { Drawing }
import ./layout { Shell }
import ./parts { DoubtNote, Plate, SafetyNote }
import ./reading_list { ReadingList }
import ./size_card { SizeCard }
import ./status { History, PartingMessage, StatusBadge, glazier_label }
import ./turn_away { TurnAway }

view JobScreen(id: Text) at "/bench/{id}" in Shell {
  live job = await Server.bench.job(id)
  live note = await Server.workshop.note(id)
  live usual_clearance = await Server.workshop.usual_clearance()
  var circling: Line? = none
  live circled = Line.all.filter(line => @circling == line or is_out(@job, line))

  <title>"{@job.details.name} · {@job.customer}"</title>
  <main class="flow">
    <header>
      <hgroup>
        <p class="eyebrow"><a href="/bench">"The bench"</a></p>
        <h1>{@job.details.name}</h1>
        <p>"{@job.customer} · {@job.email} · Glass: {@job.details.glass.title}"</p>
        <p class="place">"Place: {@job.details.place_title()}"</p>
      </hgroup>
      <StatusBadge status={@job.status} label={glazier_label(@job.status)}/>
    </header>
    <div class="spread">
      <div class="stack">
        if not @job.details.message.is_blank() { <blockquote>{@job.details.message}</blockquote> }
        if @circling is some(line) {
          <SendBackForm job={@job} line={line} key={line} on.close={@circling = none}/>
        }
        <Circles job={@job}/>
        for doubt in doubts(@job.readings.entered()) if may_circle(@job, doubt.line) {
          <DoubtNote doubt={doubt}>
            <button class="link" on.click={@circling = doubt.line}>
              "Send {doubt.line.letter} back…"
            </button>
          </DoubtNote>
        }
        if is_very_small(@job.readings) {
          <p class="alert warning">
            "This opening is very small. It may have been measured in centimetres."
          </p>
        }
        if @job.details.place is none {
          <p class="alert warning unplaced">
            "The customer wasn't asked where this pane is. It may be in a door, near one or low down."
          </p>
        }
        if @job.details.needs_safety_glass() { <SafetyNote/> }
        <SizeCard
          job={@job}
          usual_clearance={@usual_clearance}
          is_circling={@circling is not none}
        />
        <PartingMessage history={@job.history}/>
        <TurnAway job={@job} on.done={@circling = none}/>
      </div>
      <Plate number={1} caption={caption(@job)}>
        <Drawing
          entered={@job.readings.entered()}
          circled={@circled}
          is_exaggerated={true}
          on.pick={if may_circle(@job, value) { @circling = value }}
        />
      </Plate>
      <div class="stack">
        <NotesForm id={id} note={@note}/>
        <ReadingsPart job={@job} on.circle={@circling = value}/>
        <History entries={@job.history}/>
      </div>
    </div>
  </main>
}

fn is_out(job: Job, line: Line) -> Bool { job.remeasures.any(it => it.line == line) }

fn may_circle(job: Job, line: Line) -> Bool {
  not job.status.is_finished() and not is_out(job, line)
}

fn caption(job: Job) -> Text {
  verdict = match trusted_lean(job.readings) {
    none =>
      "The lean can't be trusted while a diagonal, a side's height or the bottom width is in doubt."
    some(0) => "It has no lean."
    some(lean) => "The top leans {describe_lean(lean)}."
  }

  hint = if job.status.is_finished() { "" } else { " Press a reading to circle it." }
  "{verdict} Faults are exaggerated, and the dashed line is true square.{hint}"
}

view ReadingsPart(job: Job, on.circle: Line) {
  <div class="stack part">
    <h2>"Readings"</h2>
    <ReadingList readings={job.readings} circled={job.remeasures.map(it => it.line)}>
      view button(line) {
        if not job.status.is_finished() {
          <button
            class="link"
            aria-label="Circle {line.letter}"
            disabled={is_out(job, line)}
            on.click={on.circle(line)}
          >
            "Circle"
          </button>
        }
      }
    </ReadingList>
  </div>
}

view NotesForm(id: Str, note: Note) {
  var draft = Draft.of(note)

  <form
    class="stack part"
    edits={edit @draft}
    key={id}
    on.submit={
      await Server.workshop.write_note(id, form)
      toasts.show("Notes saved.", kind: :success)
    }
  >
    <h2>"Your notes"</h2>
    <div><textarea aria-label="Your notes" value={edit @draft}></textarea></div>
    <div class="row">
      <small class="muted">"The customer never sees these."</small>
      <button class="end">"Save notes"</button>
    </div>
  </form>
}
