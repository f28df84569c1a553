// Sample jobs, for trying the bench. They belong to the glazier who loads them, so she can play
// their customers too, under My panes.
import calls
import server/backend { Staff, Tx }
import server/private_rows { Private }
import ../share/cutting { Clearance, propose }
import ../share/details { Details, GlassKind, Place }
import ../share/readings { Length, Readings }
import ./pane { Contact, Pane }
import ./state { State, is_sample }

table Sample | customer: Str    | window: Str            | asked_for: GlassKind | place: Place | age: Duration {
  true_up    | "Priya Nair"     | "Kitchen, by the sink" | :clear               | :elsewhere   | 3h
  mistyped   | "Tom Ashworth"   | "Back bedroom sash"    | :unsure              | :elsewhere   | 7h
  leaning    | "Maud Okafor"    | "Cottage landing"      | :clear               | :low         | 26h
  bowed      | "Ian Petrie"     | "Fanlight"             | :obscured            | :near_door   | 30h
  sent_back  | "Ruth Lindqvist" | "Bathroom"             | :obscured            | :elsewhere   | 52h
  approved   | "Dev Sandhu"     | "Porch door"           | :safety              | :door        | 75h
}

// In the order of their letters, from A to H.
table lengths(sample: Sample) -> [Length; 8] {
  :true_up   => [602, 601, 600, 800, 799, 801, 1001, 1000]
  :mistyped  => [745, 754, 744, 560, 561, 560, 932, 931]
  :leaning   => [510, 510, 509, 905, 906, 906, 1033, 1046]
  :bowed     => [915, 915, 916, 356, 352, 357, 983, 982]
  :sent_back => [430, 431, 430, 610, 611, 596, 747, 746]
  :approved  => [558, 558, 559, 1420, 1421, 1420, 1526, 1526]
}

table message(sample: Sample) -> Str {
  :mistyped => "It's the top half of the sash. I had to stand on a chair."
  :leaning  => "Nothing in this house is straight, I'm afraid."
  :approved => "A football. It's boarded up for now."
  else      => ""
}

fn Sample.id(self) -> Text { "{state.sample_prefix}{@name}" }

fn Sample.pane(self, now: Moment, clearance: Clearance) -> Pane {
  var pane = @as_sent(now)
  if self is :approved { pane.approve(clearance, :clear_laminated, now - 48h) }
  if self is :sent_back {
    pane.send_back(:right, "Is there still putty in the bottom corner?", now - 28h)
  }

  pane
}

fn Sample.as_sent(self, now: Moment) -> Pane {
  [top, across_middle, bottom, left, down_middle, right, from_left, from_right] = lengths(self)
  Pane(
    Contact { name: @customer, email: "sample@example.com" },
    Details { name: @window, glass: @asked_for, message: message(self), place: @place },
    Readings { top, across_middle, bottom, left, down_middle, right, from_left, from_right },
    now - @age,
  )
}

export query are_loaded(_: Staff, db: State) -> Bool { db.panes.has(Sample.true_up.id()) }

export mutation load(_: Staff, edit db: State, edit tx: Tx) {
  spec at_first = db.panes
  for sample in Sample.all {
    // Each row is either as it was, or new and at a stage that the rules let a pane begin with.
    invariant every id: Text {
      identical(db.panes.row(id), at_first.row(id))
        or (at_first.row(id) is none and db.panes.row(id) is some(row) and begins_well(row))
    }

    if db.panes.has(sample.id()) { fail calls.invalid("The samples are already on the bench.") }

    db.panes.insert(sample.id(), Private(tx.user_id, sample.pane(tx.now, db.usual_clearance)))
  }

  note = state.Note("The whole terrace has settled. Take the plane along.")
  db.notes.put(Sample.leaning.id(), Private(state.workshop, note))
}

export mutation clear(_: Staff, edit db: State) {
  spec at_first = db.panes
  for id in db.panes.all().keys() {
    // Each row is either as it was, or a sample that has gone.
    invariant every other: Text {
      identical(db.panes.row(other), at_first.row(other))
        or (is_sample(other) and db.panes.row(other) is none)
    }

    if not is_sample(id) { continue }
    db.panes.remove(id)
    db.notes.remove(id)
  }
}

spec fn begins_well(row: Private<Pane>) -> Bool {
  pane = row.read(private_rows.read_as(row.owner)) else return false
  if pane.history.is_empty() or pane.details.place is none { return false }
  :approved(cutting) = pane.stage else return pane.stage is :open(_)
  cutting == propose(pane.readings, cutting.clearance, :clear_laminated)
}
