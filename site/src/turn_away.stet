// Turning a pane away, which finishes it for good.
import widgets/dialog
import ../../share/details { Message }
import ../../src/bench { Job }
import ./decisions { deciding_on_job }

// This view stays while the dialog is shut, so that it notices a change from before that opened.
pub view TurnAway(job: Job, on.done) {
  live decision = deciding_on_job(job)
  var is_confirming = false
  live question = "Turn “{job.details.name}” away?"

  fn turn_away(message: Message) {
    await @decision.decide(:turn_away, seen => await Server.bench.turn_away(seen, message))
  }

  if not job.status.is_finished() {
    <div><button on.click={@is_confirming = true}>"Turn this pane away…"</button></div>
  }
  if @is_confirming {
    <dialog.AlertDialog aria-label={@question} on.close={@is_confirming = false}>
      <form
        on.submit={
          await turn_away(form)
          @is_confirming = false
          on.done()
        }
      >
        <h2>{@question}</h2>
        <p>"No glass will be cut, and this can't be undone."</p>
        <div>
          <label>
            "Tell {job.customer} why, if you like"
            <textarea name="message" autofocus></textarea>
          </label>
        </div>
        <footer>
          <button type="button" on.click={@is_confirming = false}>"Keep it"</button>
          <button class="danger">"Turn it away"</button>
        </footer>
      </form>
    </dialog.AlertDialog>
  }
}
