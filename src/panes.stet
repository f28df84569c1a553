// What a customer sees and does.
import calls { Edit, Seen }
import unicode
import uuid
import server/backend { After, Tx, User }
import server/private_rows { Private }
import ../share/details { Details, place_wanted }
import ../share/history { Entry, Remeasure, Status }
import ../share/readings { Length, Line, Readings }
import ../share/stock { Stock }
import ./access
import ./account
import ./pane { Contact, Pane }
import ./state { State, is_sample }

// All that a customer is told of a pane. It leaves out the cutting size and the clearance.
pub data OwnPane {
  key id: Text,
  details: Details,
  readings: Readings,
  sent: Moment,
  status: Status,
  approved_glass: Stock?,
  remeasures: List<Remeasure>,
  history: List<Entry>,
}

fn OwnPane.new(id: Str, pane: Pane) -> OwnPane {
  Pane { details, readings, sent, history, .. } = pane
  OwnPane {
    id,
    details,
    readings,
    sent,
    status: pane.status(),
    approved_glass: pane.cutting()?.glass,
    remeasures: pane.remeasures(),
    history,
  }
}

// One reading, as its customer saw it when they went to measure again. If it has been changed or
// sent back since, their answer is to an older question.
pub data Reading { pane_id: Text, line: Line, length: Length, remeasure: Remeasure? }

// A pane's history is saved whole at each change, so a script mustn't be able to grow it for ever.
const most_entries = 300

// Anyone can join, and the glazier can't remove a pane, so a script mustn't be able to bury her.
const most_panes = 200

// The newest comes first.
export query mine(user: User, db: State) -> List<OwnPane> {
  claim succeeds and result.size == access.own_ids(db, user).size
  claim succeeds and every listed in result {
    db.pane_of(user.id, listed.id) is some(pane) and listed == OwnPane(listed.id, pane)
  }

  panes = access.own_ids(db, user).map(id => OwnPane(id, access.own_pane(db, user, id)))
  panes.sorted_by(pane => pane.sent).reversed()
}

export query one(user: User, db: State, id: Text) -> OwnPane {
  claim succeeds == (db.pane_of(user.id, id) is not none)
  claim if succeeds {
    result.id == id
      and db.pane_of(user.id, id) is some(pane)
      and result.readings == pane.readings
      and result.details == pane.details
      and result.remeasures == pane.remeasures()
      and result.approved_glass == pane.cutting()?.glass
  }

  OwnPane(id, access.own_pane(db, user, id))
}

// Returns the new pane's id. That's random, since the store's own ids would let a customer count
// other people's panes.
export mutation send(_user: User, details: Details, readings: Readings) -> After<NewPane, Text> {
  claim succeeds and result.value.details == details and result.value.readings == readings

  After(NewPane { id: "{uuid.v4(Random.bytes(16))}", details, readings })
}

pub data NewPane { id: Text, details: Details, readings: Readings } where not is_sample(id)

pub NewPane is backend.Change {
  fn save(self, user: User, edit db: State, edit tx: Tx) -> Text {
    claim succeeds
      == (@details.place is not none
        and not is_name_taken(old db, user.id, @id, @details.name)
        and panes_counted(old db, user, tx.now) < most_panes)
    claim if succeeds {
      db.pane_of(user.id, result) is some(pane)
        and pane.readings == @readings
        and pane.details == @details
        and pane.stage == :open([])
        and pane.contact.email == (old tx).members.get(user.id)?.name
    }

    claim db.panes.differs_only_at(old db.panes, @id)

    // Whatever else is counted, one account never has over 200 real panes waiting on the bench.
    claim if succeeds {
      access.own_ids(old db, user).count(id => is_waiting(old db, id)) < 200
    }

    if @details.place is none { fail calls.invalid(place_wanted, field: "place") }
    check_name_is_free(db, user, @id, @details.name)
    check_pane_limit(db, user, tx.now)
    email = tx.members.get(user.id)?.name else panic("a user has an account")
    contact = Contact { name: account.name_of(db, user.id), email }
    db.panes.insert(@id, Private(user.id, Pane(contact, @details, @readings, tx.now)))
    @id
  }
}

// Corrects one reading, or answers a request to measure it again.
export mutation measure(
  user: User,
  edit db: State,
  edit tx: Tx,
  seen: Seen<Reading>,
  length: Length,
) {
  spec asked = seen.value
  claim succeeds
    == (old db.pane_of(user.id, asked.pane_id) is some(pane)
      and not pane.is_finished()
      and asked.length == pane.readings.at(asked.line)
      and asked.remeasure == pane.remeasures().first_where(it => it.line == asked.line)
      and (asked.remeasure is not none or pane.history.size < most_entries))
  claim if succeeds {
    old db.saved_pane(asked.pane_id) is some(was)
      and db.saved_pane(asked.pane_id) is some(pane)
      and not pane.is_circled(asked.line)
      and every other: Line {
        pane.readings.at(other) == if other == asked.line { length } else { was.readings.at(other) }
      }
  }

  claim if succeeds {
    db.took_step(old db, asked.pane_id, :measure(asked.line, length), tx.now)
  }

  Reading { pane_id, line, .. } = seen.value
  var pane = access.own_pane(db, user, pane_id)
  pane.check_unfinished()
  remeasure = pane.remeasures().first_where(it => it.line == line)
  seen.check_unchanged(Reading { pane_id, line, length: pane.readings.at(line), remeasure })
  if remeasure is none { check_history_limit(pane) }

  pane.measure(line, length, tx.now)
  db.panes.put(pane_id, Private(user.id, pane))
}

export mutation describe(
  user: User,
  edit db: State,
  edit tx: Tx,
  id: Text,
  change: Edit<Details>,
) -> Details {
  claim if succeeds { db.pane_of(user.id, id)?.details == result }
  claim if old db.pane_of(user.id, id) is some(pane) and change.over(pane.details) returns details {
    succeeds
        == (not pane.is_finished()
          and not is_name_taken(old db, user.id, id, details.name)
          and pane.history.size < most_entries
          and (details.place is not none or pane.details.place is none))
      and if succeeds { result == details }
  }

  claim if succeeds { db.took_step(old db, id, :describe(result), tx.now) }

  var pane = access.own_pane(db, user, id)
  pane.check_unfinished()
  details = change.over(pane.details)
  check_name_is_free(db, user, id, details.name)
  check_history_limit(pane)

  pane.describe(details, tx.now)
  db.panes.put(id, Private(user.id, pane))
  details
}

export mutation cancel(user: User, edit db: State, edit tx: Tx, id: Text) {
  claim succeeds == (old db.pane_of(user.id, id)?.is_finished() == false)
  claim if succeeds { db.saved_pane(id)?.stage == :cancelled }
  claim if succeeds { db.took_step(old db, id, :cancel, tx.now) }

  var pane = access.own_pane(db, user, id)
  pane.cancel(tx.now)
  db.panes.put(id, Private(user.id, pane))
}

// The name goes on the glass. This also stops a sheet from being sent twice, as from two tabs.
fn check_name_is_free(db: State, user: User, id: Str, name: Str) {
  claim succeeds == not is_name_taken(db, user.id, id, name)

  if is_sample(id) { return }

  is_taken = access.own_ids(db, user).any(other_id => {
    other = access.own_pane(db, user, other_id)
    other_id != id
      and not is_sample(other_id)
      and not other.is_finished()
      and unicode.name_key(other.details.name) == unicode.name_key(name)
  })

  if is_taken {
    message = "You've already sent a pane with that name. It's under My panes."
    fail calls.invalid(message, field: "name")
  }
}

// By another unfinished pane of this customer's. Other people's names don't come into it, and nor
// do the samples', which nobody chose.
pub spec fn is_name_taken(db: State, customer: Text, id: Text, name: Text) -> Bool {
  not is_sample(id) and any other_id: Text {
    other_id != id
      and not is_sample(other_id)
      and db.pane_of(customer, other_id) is some(other)
      and not other.is_finished()
      and unicode.name_key(other.details.name) == unicode.name_key(name)
  }
}

fn check_pane_limit(db: State, user: User, now: Moment) {
  claim succeeds == (panes_counted(db, user, now) < most_panes)
  claim if succeeds {
    access.own_ids(db, user).count(id => is_waiting(db, id)) < most_panes
  }

  ids = access.own_ids(db, user)
  counted = ids.count(id => counts_toward_limit(id, access.own_pane(db, user, id), now))
  proof waiting_panes_are_counted(db, ids, now)
  if counted >= most_panes {
    message = "You have {most_panes} panes that are waiting, or were sent in the last day."
    fail calls.invalid("{message} This one can go once some are cut.")
  }
}

pub spec fn panes_counted(db: State, user: User, now: Moment) -> Int {
  access.own_ids(db, user).count(id => counts_toward_limit(id, db.saved_pane(id), now))
}

// A cancelled pane still counts for a while, or cancelling would get round the limit. One that's
// turned away counts the same.
pub fn counts_toward_limit(id: Str, found: Pane?, now: Moment) -> Bool {
  pane = found else return false
  not is_sample(id) and match pane.stage {
    :open(_) | :approved(_) => true
    :cut(_) => false
    :cancelled | :turned_away => now - pane.sent < 24h
  }
}

spec fn is_waiting(db: State, id: Text) -> Bool {
  not is_sample(id) and db.saved_pane(id)?.is_finished() == false
}

proof fn waiting_panes_are_counted(db: State, ids: [Text], now: Moment) {
  claim ids.count(id => is_waiting(db, id))
    <= ids.count(id => counts_toward_limit(id, db.saved_pane(id), now))

  if not ids.is_empty() { waiting_panes_are_counted(db, ids[..ids.size - 1], now) }
}

fn check_history_limit(pane: Pane) {
  if pane.history.size >= most_entries {
    fail calls.invalid("This pane has been changed too many times. Cancel it and send it afresh.")
  }
}
