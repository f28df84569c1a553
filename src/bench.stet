// What the glazier sees and does. Every export here takes `Staff`, so customers are refused.
import calls { CallError, Seen }
import server/backend { Staff, Tx }
import server/private_rows { Private }
import ../share/cutting { Clearance, Cutting }
import ../share/details { Details, Message }
import ../share/history { Entry, Remeasure, Status }
import ../share/readings { Line, Readings }
import ./access
import ./pane { Pane }
import ./state { State }

// Says which figures a decision was made on. Every change to a pane gives it a new `number`, even
// one that puts an earlier figure back.
pub data Version { id: Text, number: Int }

// A pane, as the glazier sees it. `cutting` is the size that she approved.
pub data Job {
  version: Version,
  customer: Text,
  email: Text,
  details: Details,
  readings: Readings,
  sent: Moment,
  status: Status,
  remeasures: List<Remeasure>,
  cutting: Cutting?,
  history: List<Entry>,
}

fn Version.new(id: Str, pane: Pane) -> Version { Version { id, number: pane.history.size } }

fn Job.new(id: Str, pane: Pane) -> Job {
  Job {
    version: Version(id, pane),
    customer: pane.contact.name,
    email: pane.contact.email,
    details: pane.details,
    readings: pane.readings,
    sent: pane.sent,
    status: pane.status(),
    remeasures: pane.remeasures(),
    cutting: pane.cutting(),
    history: pane.history,
  }
}

export query job(staff: Staff, db: State, id: Text) -> Job {
  Job(id, access.any_pane(db, staff, id).pane)
}

// The page sends the clearance that it showed, so the size that's saved is the one that she saw.
export mutation approve(
  staff: Staff,
  edit db: State,
  edit tx: Tx,
  seen: Seen<Version>,
  clearance: Clearance,
) {
  decide(staff, edit db, seen, pane => pane.approve(clearance, tx.now))
}

export mutation send_back(
  staff: Staff,
  edit db: State,
  edit tx: Tx,
  seen: Seen<Version>,
  line: Line,
  message: Message,
) {
  decide(staff, edit db, seen, pane => pane.send_back(line, message, tx.now))
}

export mutation uncircle(
  staff: Staff,
  edit db: State,
  edit tx: Tx,
  seen: Seen<Version>,
  line: Line,
) {
  decide(staff, edit db, seen, pane => pane.uncircle(line, tx.now))
}

export mutation withdraw_approval(staff: Staff, edit db: State, edit tx: Tx, seen: Seen<Version>) {
  decide(staff, edit db, seen, pane => pane.withdraw_approval(tx.now))
}

export mutation mark_cut(staff: Staff, edit db: State, edit tx: Tx, seen: Seen<Version>) {
  decide(staff, edit db, seen, pane => pane.mark_cut(tx.now))
}

const changed = "This pane has changed since you saw it. Check the figures again."

// Takes a step, unless the pane has changed since the glazier saw it.
fn decide(staff: Staff, edit db: State, seen: Seen<Version>, step: fn(edit Pane) fails CallError) {
  id = seen.value.id
  var found = access.any_pane(db, staff, id)
  found.pane.check_unfinished()
  seen.check_unchanged(Version(id, found.pane), message: changed)

  step(edit found.pane)
  db.panes.put(id, Private(found.owner, found.pane))
}
