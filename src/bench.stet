// What the glazier sees and does. Every export here takes `Staff`, so customers are refused.
import calls { CallError, Seen }
import fields
import server/backend { Staff, Tx }
import server/private_rows { Private }
import ../share/cutting { Clearance, Cutting, propose }
import ../share/details { Details, GlassKind, Message }
import ../share/history { Entry, Remeasure, Status, trays }
import ../share/readings { Line, Readings }
import ./access
import ./pane { Pane }
import ./pane_mail
import ./state { State }

// Says which figures a decision was made on. Every change to a pane gives it a new `number`, even
// one that puts an earlier figure back. A sample that's cleared and loaded again has the same id
// and starts its numbers afresh, but has a new `sent`.
pub data Version { id: Text, sent: Moment, number: Int }

// A pane, as the glazier sees it. `cutting` is the size and the glass that she approved.
pub data Job {
  version: Version,
  customer: Text,
  email: Text,
  details: Details,
  readings: Readings,
  sent: Moment,
  status: Status,
  remeasures: List<Remeasure>,
  cutting: Cutting?,
  history: List<Entry>,
}

// One row of the bench. `cutting` is the approved size, or else the one that's proposed. A whole
// tray is sent at each change, so a row has only what's shown.
pub data Listed {
  id: Text,
  customer: Text,
  name: Text,
  glass: GlassKind,  // as it was asked for
  needs_safety_glass: Bool,
  status: Status,
  readings: Readings,
  circled: List<Line>,
  cutting: Cutting,
  changed: Moment,
}

pub Listed is fields.Fields

// The panes in one tray, and how many there are in each.
pub data Tray { status: Status, panes: List<Listed>, counts: Map<Status, Int> }

pub fn Version.new(id: Str, pane: Pane) -> Version {
  Version { id, sent: pane.sent, number: pane.history.size }
}

fn Job.new(id: Str, pane: Pane) -> Job {
  Job {
    version: Version(id, pane),
    customer: pane.contact.name,
    email: pane.contact.email,
    details: pane.details,
    readings: pane.readings,
    sent: pane.sent,
    status: pane.status(),
    remeasures: pane.remeasures(),
    cutting: pane.cutting(),
    history: pane.history,
  }
}

fn Listed.new(id: Str, pane: Pane, usual_clearance: Clearance) -> Listed {
  Listed {
    id,
    customer: pane.contact.name,
    name: pane.details.name,
    glass: pane.details.glass,
    needs_safety_glass: pane.details.needs_safety_glass(),
    status: pane.status(),
    readings: pane.readings,
    circled: pane.remeasures().map(it => it.line),
    cutting: pane.cutting() else propose(pane.readings, usual_clearance, none),
    changed: pane.history.last()?.at else pane.sent,
  }
}

export query tray(staff: Staff, db: State, status: Status) -> Tray {
  ids = db.panes.all_with_key(it => it.status, status.tray().name).keys()
  Tray {
    status: status.tray(),
    panes: ids.map(id => Listed(id, access.any_pane(db, staff, id).pane, db.usual_clearance)),
    counts: Map.of(trays, other => (other, db.panes.count_by(it => it.status, other.name))),
  }
}

export query job(staff: Staff, db: State, id: Text) -> Job {
  claim succeeds == (db.saved_pane(id) is not none)
  claim if succeeds {
    result.version.id == id
      and pane_at(db, result.version) is some(pane)
      and result.readings == pane.readings
      and result.details == pane.details
      and result.remeasures == pane.remeasures()
      and result.cutting == pane.cutting()
  }

  Job(id, access.any_pane(db, staff, id).pane)
}

// The page sends the size and the glass that it showed. They're only saved if the server's own sum
// agrees, and the glass suits the pane.
export mutation approve(
  staff: Staff,
  edit db: State,
  edit tx: Tx,
  seen: Seen<Version>,
  shown: Cutting,
) {
  claim succeeds
    == (pane_at(old db, seen.value) is some(pane)
      and pane.stage == :open([])
      and shown.glass?.suits(pane.details) == true
      and shown == propose(pane.readings, shown.clearance, shown.glass))
  claim if succeeds { db.saved_pane(seen.value.id)?.stage == :approved(shown) }
  claim if succeeds {
    shown.glass is some(glass)
      and db.took_step(old db, seen.value.id, :approve(shown.clearance, glass), tx.now)
  }

  decide(staff, edit db, edit tx, seen, (pane, now) => {
    glass = shown.glass else fail calls.invalid("Choose the glass.")
    pane.approve(shown.clearance, glass, now)
    if pane.cutting() != shown { fail calls.invalid(wrong_size) }
  })
}

export mutation send_back(
  staff: Staff,
  edit db: State,
  edit tx: Tx,
  seen: Seen<Version>,
  line: Line,
  message: Message,
) {
  claim succeeds
    == (pane_at(old db, seen.value) is some(pane)
      and not pane.is_finished()
      and not pane.is_circled(line))
  claim if succeeds {
    db.saved_pane(seen.value.id) is some(pane)
      and pane.remeasures().has(Remeasure { line, message, asked: tx.now })
  }

  claim if succeeds {
    db.took_step(old db, seen.value.id, :send_back(line, message), tx.now)
  }

  decide(staff, edit db, edit tx, seen, (pane, now) => pane.send_back(line, message, now))
}

export mutation uncircle(
  staff: Staff,
  edit db: State,
  edit tx: Tx,
  seen: Seen<Version>,
  line: Line,
) {
  claim succeeds == (pane_at(old db, seen.value)?.is_circled(line) == true)
  claim if succeeds { db.saved_pane(seen.value.id)?.is_circled(line) == false }
  claim if succeeds { db.took_step(old db, seen.value.id, :uncircle(line), tx.now) }

  decide(staff, edit db, edit tx, seen, (pane, now) => pane.uncircle(line, now))
}

export mutation withdraw_approval(staff: Staff, edit db: State, edit tx: Tx, seen: Seen<Version>) {
  claim succeeds == (pane_at(old db, seen.value)?.stage is some(:approved(_)))
  claim if succeeds { db.saved_pane(seen.value.id)?.stage == :open([]) }
  claim if succeeds {
    db.took_step(old db, seen.value.id, :withdraw_approval, tx.now)
  }

  decide(staff, edit db, edit tx, seen, (pane, now) => pane.withdraw_approval(now))
}

export mutation mark_cut(staff: Staff, edit db: State, edit tx: Tx, seen: Seen<Version>) {
  claim succeeds == (pane_at(old db, seen.value)?.stage is some(:approved(_)))
  claim if succeeds { db.saved_pane(seen.value.id)?.stage is some(:cut(_)) }
  claim if succeeds { db.took_step(old db, seen.value.id, :mark_cut, tx.now) }

  decide(staff, edit db, edit tx, seen, (pane, now) => pane.mark_cut(now))
}

export mutation turn_away(
  staff: Staff,
  edit db: State,
  edit tx: Tx,
  seen: Seen<Version>,
  message: Message,
) {
  claim succeeds == (pane_at(old db, seen.value)?.is_finished() == false)
  claim if succeeds { db.saved_pane(seen.value.id)?.stage == :turned_away }
  claim if succeeds {
    db.took_step(old db, seen.value.id, :turn_away(message), tx.now)
  }

  decide(staff, edit db, edit tx, seen, (pane, now) => pane.turn_away(message, now))
}

// The saved pane, if it's still at that version. `State.rules` has every change add to the history,
// so a pane that has changed is never at an earlier version again.
pub spec fn pane_at(db: State, version: Version) -> Pane? {
  pane = try db.saved_pane(version.id)
  if pane.sent == version.sent and pane.history.size == version.number { pane } else { none }
}

const changed = "This pane has changed since you saw it. Check the figures again."
const wrong_size = "That isn't the size that these readings give. Reload the page."

// Takes a step, unless the pane has changed since the glazier saw it.
fn decide(
  staff: Staff,
  edit db: State,
  edit tx: Tx,
  seen: Seen<Version>,
  step: fn(edit Pane, Moment) fails CallError,
) {
  id = seen.value.id
  var found = access.any_pane(db, staff, id)
  found.pane.check_unfinished()
  seen.check_unchanged(Version(id, found.pane), message: changed)

  entries_before = found.pane.history.size
  step(edit found.pane, tx.now)
  pane_mail.tell_of_step(edit tx, id, found.pane, entries_before)
  db.panes.put(id, Private(found.owner, found.pane))
}
