// Stops a decision, once, if someone else has changed what it's about while that was on the screen.
// The page can't tell what has been read, so a change only counts as seen once they've been told.
import calls { CallError, Seen }
import ../../share/history { Entry, Event }
import ../../share/readings { Line }
import ../../src/bench { Job, Version }

const changed =
  "That wasn't saved, because this has changed since you opened it. Please check it and try again."

pub helper deciding_on<T: Owned + Copy + Equal>(shown: T) {
  var seen = shown

  // A handler keeps the `shown` that it began with, so after a wait it has to read this.
  var latest = shown

  task follow {
    restart on shown

    @latest = shown
  }

  fn check_unchanged(has_changed: fn(T, T) -> Bool) {
    is_stopped = has_changed(@seen, @latest)
    @seen = @latest
    if is_stopped { fail calls.invalid(changed) }
  }

  // `has_changed` is given what they last saw, and what there is now.
  pub fn decide(has_changed: fn(T, T) -> Bool, send: fn(T) fails CallError) {
    check_unchanged(has_changed)
    await send(shown) catch error {
      // A slow save holds back other people's changes, which then come with this refusal.
      if error.kind is :invalid {
        await next_draw()
        check_unchanged(has_changed)
      }

      fail error
    }
  }
}

// ## On the glazier's screen

// All but the last come and go. One that a change has brought is only stopped by later changes.
pub type Button = approve | cut_or_withdraw | rub_out(Line) | other

// The versions that her own decisions were made on. The change that follows each is hers.
var decided_on = Set<Version>()

pub helper deciding_on_job(job: Job) {
  live decision = deciding_on(job)
  var opened = job

  pub fn decide(button: Button, send: fn(Seen<Version>) fails CallError) {
    await @decision.decide(
      (seen, now) => others_have_changed(now, seen.version, button.first_offered(@opened, now)),
      // allow(unchecked-edit): `decide` has just checked it.
      shown => await send(Seen.of(shown.version)),
    )

    @decided_on.add(job.version)
  }
}

// This goes by the history, so it makes no difference which changes reach the screen together.
fn others_have_changed(job: Job, seen: Version, first_offered: Int) -> Bool {
  if job.version.sent != seen.sent { return true }

  any number in max(seen.number, first_offered)..job.history.size {
    not @decided_on.has(Version { ..seen, number }) and not is_side_effect(job.history, number)
  }
}

// Whether this entry only says that the change before it cost the pane its approval.
fn is_side_effect(history: [Entry], number: Int) -> Bool {
  history[number].event is :approval_withdrawn
    and history[number - 1].event is :measured(..) | :details_changed | :sent_back(..)
}

// The number of the first version, since the screen was opened, that had this button.
fn Button.first_offered(self, opened: Job, now: Job) -> Int {
  since = opened.version.number
  if @is_offered(opened) { return since }

  for number in since..now.history.size {
    if @is_brought_by(now.history[number].event) { return number + 1 }
  }

  since
}

fn Button.is_offered(self, job: Job) -> Bool {
  match self {
    :approve => not job.status.is_settled()
    :cut_or_withdraw => job.status.is_settled()
    :rub_out(line) => job.remeasures.any(it => it.line == line)
    :other => true
  }
}

fn Button.is_brought_by(self, event: Event) -> Bool {
  match (self, event) {
    (:approve, :approval_withdrawn) | (:cut_or_withdraw, :approved) => true
    (:rub_out(line), :sent_back(circled, _)) => line == circled
    else => false
  }
}
