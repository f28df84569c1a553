// The glazier's cutting list. Every export here takes `Staff`, so customers are refused.
import calls { Seen }
import fields
import server/backend { Staff, Tx }
import server/private_rows { Private }
import ../share/cutting { Cutting }
import ../share/history { Entry, Status }
import ../share/stock { Stock }
import ../share/ticks { check_tick_count, whose_pane }
import ./access
import ./bench { Version }
import ./pane { Pane, Stage }
import ./pane_mail
import ./state { State }

// One row of the list: a pane that's approved or cut.
pub data Piece {
  version: Version,
  customer: Text,
  name: Text,
  cutting: Cutting,
  needs_safety_glass: Bool,
}

pub Piece is fields.Fields

// The pieces of one glass. `area` is in square metres.
pub data Group { key glass: Stock?, pieces: List<Piece>, area: SquareMetres }

pub type SquareMetres = Decimal(2)

// Returns none unless the pane has that status, and a size.
fn piece_of(id: Str, pane: Pane, status: Status) -> Piece? {
  if pane.status() != status { return none }

  Piece {
    version: Version(id, pane),
    customer: pane.contact.name,
    name: pane.details.name,
    cutting: try pane.cutting(),
    needs_safety_glass: pane.details.needs_safety_glass(),
  }
}

// A sample may have been cleared away, so a pane that's missing isn't an error.
fn find_piece(staff: Staff, db: State, id: Str, status: Status) -> Piece? {
  if db.panes.has(id) { piece_of(id, access.any_pane(db, staff, id).pane, status) } else { none }
}

export query to_cut(staff: Staff, db: State) -> List<Group> {
  ids = db.panes.all_with_key(it => it.status, Status.approved.name).keys()
  grouped(ids.filter_map(id => find_piece(staff, db, id, :approved)))
}

// Only cut panes are given, so what she takes to the table can no longer change.
export query already_cut(staff: Staff, db: State, ids: Set<Text>) -> List<Group> {
  check_tick_count(ids.size)
  grouped(ids.keys().filter_map(id => find_piece(staff, db, id, :cut)))
}

// `ticked` has each row as it was when she ticked it. They're cut in one change, so all are saved
// or none is.
export mutation mark_all_cut(staff: Staff, edit db: State, edit tx: Tx, ticked: List<Piece>) {
  claim succeeds
    == (1 <= ticked.size <= 50
      and are_distinct(ticked)
      and every piece in ticked { is_as_ticked(old db, piece) })
  claim if succeeds {
    every piece in ticked {
      db.saved_pane(piece.version.id)?.stage == :cut(piece.cutting)
    }
  }

  claim if succeeds { cut_just(old db, db, ticked, tx.now) }

  check_ticks(staff, db, ticked, "Nothing was cut")

  spec at_first = db
  spec now = tx.now
  for done, piece in ticked {
    invariant cut_just(at_first, db, ticked[..done], now)

    // A pane that's given twice is refused here, since it's locked by then.
    bench.mark_cut(staff, edit db, edit tx, Seen.of(piece.version))
  }
}

// This is one change too, so the panes all end up in that glass or none is changed.
export mutation change_glass(
  staff: Staff,
  edit db: State,
  edit tx: Tx,
  ticked: List<Piece>,
  glass: Stock,
) {
  claim succeeds
    == (1 <= ticked.size <= 50 and every piece in ticked {
      is_as_ticked(old db, piece) and (glass.is_safety or not piece.needs_safety_glass)
    })

  claim if succeeds {
    every piece in ticked {
      db.saved_pane(piece.version.id)?.stage == :approved(Cutting { ..piece.cutting, glass })
    }
  }

  claim if succeeds { changed_just(old db, db, ticked, glass, tx.now) }
  claim if fails { identical(db, old db) }
  claim never uses pane_mail.tell_of_step

  check_ticks(staff, db, ticked, no_glass_changed)
  unsuited = ticked.filter(it => it.needs_safety_glass and not glass.is_safety)
  if not unsuited.is_empty() {
    fail calls.invalid("{no_glass_changed}, because safety glass is needed in {names(unsuited)}.")
  }

  spec at_first = db
  for done, piece in ticked {
    invariant changed_just(at_first, db, ticked[..done], glass, tx.now)

    var found = access.any_pane(db, staff, piece.version.id)
    found.pane.change_glass(glass, tx.now)
    prove at_first.saved_pane(piece.version.id) is some(was)
      and is_reglazed(was, found.pane, glass, tx.now)
    db.panes.put(piece.version.id, Private(found.owner, found.pane))
  }
}

const no_glass_changed = "No glass was changed"

// If any pane isn't as she ticked it, the refusal begins with `outcome` and names each.
fn check_ticks(staff: Staff, db: State, ticked: [Piece], outcome: Str) {
  check_tick_count(ticked.size)
  changed = ticked.filter(it => find_piece(staff, db, it.version.id, :approved) != it)
  if changed.is_empty() { return }

  (has, it) = if changed.size == 1 { ("has", "it") } else { ("have", "them") }
  fail calls.invalid("{outcome}, because {names(changed)} {has} changed since you ticked {it}.")
}

fn names(pieces: [Piece]) -> Text {
  pieces.map(it => whose_pane(it.name, it.customer)).join(", ")
}

spec fn are_distinct(pieces: [Piece]) -> Bool {
  every j in 0..pieces.size {
    every i in 0..j { pieces[i].version.id != pieces[j].version.id }
  }
}

spec fn is_as_ticked(db: State, piece: Piece) -> Bool {
  bench.pane_at(db, piece.version) is some(pane)
    and pane.stage == :approved(piece.cutting)
    and piece.name == pane.details.name
    and piece.customer == pane.contact.name
    and piece.needs_safety_glass == pane.details.needs_safety_glass()
}

// Whether each of these panes has been cut as it was approved, and no other has changed.
pub spec fn cut_just(before: State, after: State, pieces: [Piece], now: Moment) -> Bool {
  identical(after.names, before.names) and every id: Text {
    if pieces.any(it => it.version.id == id) {
      after.panes.row(id)?.owner == before.panes.row(id)?.owner
        and before.saved_pane(id) is some(was)
        and was.stage is :approved(cutting)
        and after.saved_pane(id) is some(pane)
        and identical(pane, Pane { ..was, stage: :cut(cutting), history: pane.history })
        and identical(pane.history, was.history + [Entry { at: now, event: :cut }])
    } else {
      identical(after.panes.row(id), before.panes.row(id))
    }
  }
}

// Whether each of these panes is as it was but for its glass, and no other has changed.
pub spec fn changed_just(
  before: State,
  after: State,
  pieces: [Piece],
  glass: Stock,
  now: Moment,
) -> Bool {
  identical(after.names, before.names) and every id: Text {
    if pieces.any(it => it.version.id == id) {
      after.panes.row(id)?.owner == before.panes.row(id)?.owner
        and before.saved_pane(id) is some(was)
        and after.saved_pane(id) is some(pane)
        and is_reglazed(was, pane, glass, now)
    } else {
      identical(after.panes.row(id), before.panes.row(id))
    }
  }
}

// A pane gains one entry, unless it was already in that glass.
spec fn is_reglazed(was: Pane, pane: Pane, glass: Stock, now: Moment) -> Bool {
  :approved(cutting) = was.stage else return false
  if cutting.glass == glass { return identical(pane, was) }

  stage = Stage.approved(Cutting { ..cutting, glass })
  identical(pane, Pane { ..was, stage, history: pane.history })
    and identical(pane.history, was.history + [Entry { at: now, event: :glass_changed(glass) }])
}

// In stock order, and then those whose glass wasn't recorded.
fn grouped(pieces: [Piece]) -> List<Group> {
  in_order = pieces.sorted_by(it => (-it.square_millimetres(), it.version.sent, it.version.id[..]))
  var glasses = Stock.all.map(glass => some(glass))
  glasses.push(none)
  groups = glasses.map(glass => Group(glass, in_order.filter(it => it.cutting.glass == glass)))
  groups.filter(group => not group.pieces.is_empty())
}

// A hundredth of a square metre is 10,000 mm². Only the total is rounded, with halves up.
fn Group.new(glass: Stock?, pieces: List<Piece>) -> Group {
  total = pieces.sum(it => it.square_millimetres())
  Group { glass, pieces, area: SquareMetres.units((total + 5_000) / 10_000) }
}

fn Piece.square_millimetres(self) -> Int { @cutting.width * @cutting.height }
