// Who may see and do what. Panes and notes are private, so queries and mutations have to get them
// from these functions, and don't test the user themselves.
import calls
import server/backend { Staff, User }
import server/private_rows { Private }
import ./pane { Pane }
import ./state { Note, State }

// ## Customers

// Returns none if the pane is someone else's.
pub fn own(user: User, row: Private<Pane>) -> Pane? {
  claim (result is not none) == (row.owner == user.id)

  row.read(private_rows.read_as(user.id))
}

// The ids of all the user's panes, and no others.
pub fn own_ids(db: State, user: User) -> List<Text> {
  claim every id: Text { result.has(id) == (db.panes.row(id)?.owner == user.id) }
  claim result.strictly_sorted((a, b) => a < b)

  db.panes.all_with_key(it => it.customer, user.id).keys()
}

// Someone else's pane gets the same answer as one that doesn't exist.
pub fn own_pane(db: State, user: User, id: Str) -> Pane {
  row = db.panes.get(id) else fail no_such_pane()
  own(user, row) else fail no_such_pane()
}

// ## Glaziers

pub data FoundPane { owner: Text, pane: Pane }

// A glazier may read anyone's pane. Only the server can supply a `Staff`, and only for a glazier.
pub fn any_pane(db: State, _glazier: Staff, id: Str) -> FoundPane {
  row = db.panes.get(id) else fail no_such_pane()
  pane = row.read(private_rows.read_as(row.owner)) else panic("a row's owner can read it")
  FoundPane { owner: row.owner, pane }
}

// It's "" if nothing has been written.
pub fn note(db: State, _glazier: Staff, id: Str) -> Note {
  row = db.notes.get(id) else return ""
  row.read(private_rows.read_as(state.workshop)) else panic("every note is the workshop's")
}

fn no_such_pane() -> calls.CallError { calls.not_found("There's no such pane.") }
