// Stops a decision, once, if someone else has changed what it's about while that was on the screen.
// The page can't tell what has been read, so a change only counts as seen once they've been told.
//
// This replaces Stet's `calls.deciding_on`, which takes whatever comes with the answer to a save
// for the person's own change. A new reading that arrived while a note was being saved would then
// stop nothing. A claim in app.stet keeps that helper out of the page.
import calls { CallError, Seen }
import ../../share/history { Event, is_side_effect }
import ../../share/readings { Line }
import ../../src/bench { Job, Version }
import ../../src/panes { Reading }

// ## On a customer's screen

pub helper deciding_on_reading(reading: Reading) {
  live guard = change_guard(reading, reading)

  pub fn decide(send: fn(Seen<Reading>) fails CallError) {
    await @guard.send_unless((seen, now) => seen != now, send)
  }
}

// ## On the glazier's screen

pub type Button = approve | withdraw_approval | mark_cut | rub_out(Line) | send_back | turn_away

// The versions that her own saved decisions were made on, so the change that follows each is hers.
// The whole page shares this, since each part of her screen has its own helper, and a decision in
// one mustn't stop the next in another. Nothing is taken out, since a part may not look for hours.
// That costs one small entry for each decision, until the page is reloaded.
var own_decisions = Set<Version>()

pub helper deciding_on_job(job: Job) {
  live guard = change_guard(job, job.version)
  var opened = job

  pub fn decide(button: Button, send: fn(Seen<Version>) fails CallError) {
    await @guard.send_unless(
      (seen, now) => others_have_changed(now, seen.version, button.first_offered(@opened, now)),
      send,
    )

    @own_decisions.add(job.version)
  }
}

// This goes by the history, so it makes no difference which changes reach the screen together. It
// relies on src/pane.stet to write a step's own entry first, and its side effect after that.
fn others_have_changed(job: Job, seen: Version, first_offered: Int) -> Bool {
  if job.version.sent != seen.sent { return true }

  any number in max(seen.number, first_offered)..job.history.size {
    not @own_decisions.has(Version { ..seen, number }) and not is_side_effect(job.history, number)
  }
}

// The number of the first version, since the screen was opened, that had this button. One that a
// change has brought is only stopped by later changes.
fn Button.first_offered(self, opened: Job, now: Job) -> Int {
  since = opened.version.number
  if @is_offered(opened) { return since }

  for number in since..now.history.size {
    if @is_brought_by(now.history[number].event) { return number + 1 }
  }

  since
}

fn Button.is_offered(self, job: Job) -> Bool {
  match self {
    :approve => not job.status.is_settled()
    :withdraw_approval | :mark_cut => job.status.is_settled()
    :rub_out(line) => job.remeasures.any(it => it.line == line)
    :send_back | :turn_away => true
  }
}

fn Button.is_brought_by(self, event: Event) -> Bool {
  match self {
    :approve => event is :approval_withdrawn
    :withdraw_approval | :mark_cut => event is :approved
    :rub_out(line) => event is :sent_back(circled, _) and circled == line
    :send_back | :turn_away => false
  }
}

// ## What the two share

const changed =
  "That wasn't saved, because this has changed since you opened it. Please check it and try again."

// Remembers what the person is known to have seen. The server is sent `version`, which stands for
// `shown`, so that it can refuse a change that the page hasn't had yet.
helper change_guard<T: Owned + Copy + Equal, V: Owned + Copy + Equal>(shown: T, version: V) {
  var seen = shown

  // A handler keeps the `shown` that it began with, so after a wait it has to read this.
  var latest = shown

  task follow {
    restart on shown

    @latest = shown
  }

  fn check_unchanged(has_changed: fn(T, T) -> Bool) {
    is_stopped = has_changed(@seen, @latest)
    @seen = @latest
    if is_stopped { fail calls.invalid(changed) }
  }

  // `has_changed` is given what they last saw, and what there is now.
  pub fn send_unless(has_changed: fn(T, T) -> Bool, send: fn(Seen<V>) fails CallError) {
    check_unchanged(has_changed)

    // allow(unchecked-edit): it has just been checked.
    await send(Seen.of(version)) catch error {
      // A slow save holds back other people's changes, which then come with this refusal.
      if error.kind is :invalid {
        await next_draw()
        check_unchanged(has_changed)
      }

      fail error
    }
  }
}
