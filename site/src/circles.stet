// Circling a reading to send it back, and the readings that are out.
import calls
import widgets/relative_time { RelativeTime }
import widgets/toasts
import ../../share/readings { Line }
import ../../src/bench { Job }
import ./parts { Letter }

pub view SendBackForm(job: Job, line: Line, on.close) {
  live decision = calls.deciding_on(job.version)

  <form
    class="card sending-back"
    on.submit={
      await Server.bench.send_back(@decision.seen, line, form)
      toasts.show("{line.letter} has gone back to {job.customer}.", kind: :success)
      on.close()
    }
  >
    <hgroup>
      <h2>"Send {line.letter} back to be measured again"</h2>
      others = if job.remeasures.is_empty() {
        "The other seven readings stand."
      } else {
        "What's already circled stays out too."
      }
      <p>"{line.title}, {job.readings.at(line)} mm. {others}"</p>
    </hgroup>
    <div>
      <label>
        "Message to {job.customer}, if any"
        <textarea name="message" autofocus></textarea>
      </label>
    </div>
    if job.status is :approved { <p class="alert warning">"This withdraws your approval."</p> }
    <footer>
      <button type="button" on.click={on.close()}>"Leave it"</button>
      <button class="primary">"Send {line.letter} back"</button>
    </footer>
  </form>
}

pub view Circles(job: Job) {
  live decision = calls.deciding_on(job.version)

  for remeasure in job.remeasures key remeasure.line {
    line = remeasure.line
    <div class="card out">
      <Letter line={line}/>
      <div class="stack">
        <span>
          <strong>"{line.title} is being measured again."</strong>
          " You asked "
          <RelativeTime at={remeasure.asked} is_past={true}/>
          "."
        </span>
        if not remeasure.message.is_blank() { <blockquote>{remeasure.message}</blockquote> }
      </div>
      <button
        class="small"
        aria-label="Rub out the circle on {line.letter}"
        on.click={await Server.bench.uncircle(@decision.seen, line)}
      >
        "Rub out"
      </button>
    </div>
  }
}
