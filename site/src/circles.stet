// Circling a reading to send it back, and the readings that are out.
import widgets/relative_time { RelativeTime }
import widgets/toasts
import ../../share/details { Message }
import ../../share/readings { Line }
import ../../src/bench { Job }
import ./decisions { deciding_on_job }
import ./parts { Letter }

pub view SendBackForm(job: Job, line: Line, on.close) {
  live decision = deciding_on_job(job)

  fn send_back(message: Message) {
    await @decision.decide(:send_back, seen => await Server.bench.send_back(seen, line, message))
  }

  <form
    class="card sending-back"
    on.submit={
      await send_back(form)
      toasts.show("{line.letter} has gone back to {job.customer}.", kind: :success)
      on.close()
    }
  >
    <hgroup>
      <h2>"Send {line.letter} back to be measured again"</h2>
      others = if job.remeasures.is_empty() {
        "The other seven readings stand."
      } else {
        "What's already circled stays out too."
      }
      <p>"{line.title}, {job.readings.at(line)} mm. {others}"</p>
    </hgroup>
    <div>
      <label>
        "Message to {job.customer}, if any"
        <textarea name="message" autofocus></textarea>
      </label>
    </div>
    if job.status is :approved { <p class="alert warning">"This withdraws your approval."</p> }
    <footer>
      <button type="button" on.click={on.close()}>"Leave it"</button>
      <button class="primary">"Send {line.letter} back"</button>
    </footer>
  </form>
}

pub view Circles(job: Job) {
  live decision = deciding_on_job(job)

  fn rub_out(line: Line) {
    await @decision.decide(:rub_out(line), seen => await Server.bench.uncircle(seen, line))
  }

  for remeasure in job.remeasures key remeasure.line {
    line = remeasure.line
    <div class="card out">
      <Letter line={line}/>
      <div class="stack">
        <span>
          <strong>"{line.title} is being measured again."</strong>
          " You asked "
          <RelativeTime at={remeasure.asked} is_past={true}/>
          "."
        </span>
        if not remeasure.message.is_blank() { <blockquote>{remeasure.message}</blockquote> }
      </div>
      <button
        class="small"
        aria-label="Rub out the circle on {line.letter}"
        on.click={await rub_out(line)}
      >
        "Rub out"
      </button>
    </div>
  }
}
