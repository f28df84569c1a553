// What the glazier keeps to herself: her notes on each pane, and her usual clearance.
import calls { Edit }
import server/backend { Staff }
import server/private_rows { Private }
import ../share/cutting { Clearance }
import ./access
import ./state { State }

pub type Note = state.Note

export query note(staff: Staff, db: State, id: Text) -> Note { access.note(db, staff, id) }

// A note isn't one of the figures, so it can be written even after the glass is cut.
export mutation write_note(staff: Staff, edit db: State, id: Text, change: Edit<Note>) -> Note {
  _ = access.any_pane(db, staff, id)
  text = change.over(access.note(db, staff, id))
  db.notes.put(id, Private(state.workshop, text))
  text
}

export query usual_clearance(_: Staff, db: State) -> Clearance { db.usual_clearance }

// This changes what's proposed from now on. A size that's been approved stays as it is.
export mutation set_usual_clearance(
  _: Staff,
  edit db: State,
  change: Edit<Clearance>,
) -> Clearance {
  db.usual_clearance = change.over(db.usual_clearance)
  db.usual_clearance
}
