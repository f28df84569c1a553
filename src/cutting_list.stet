// The glazier's cutting list. Every export here takes `Staff`, so customers are refused.
import calls { Seen }
import fields
import server/backend { Staff, Tx }
import server/private_rows { Private }
import ../share/cutting { Cutting }
import ../share/history { Entry, Status }
import ../share/stock { Stock }
import ../share/ticks { check_tick_count, whose_pane }
import ./access
import ./bench { Version }
import ./pane { Pane, Stage }
import ./pane_mail
import ./state { State }

// One row of the list: a pane that's approved or cut.
pub data Piece {
  version: Version,
  customer: Text,
  name: Text,
  cutting: Cutting,
  needs_safety_glass: Bool,
}

pub Piece is fields.Fields

// The pieces of one glass. `area` is in square metres.
pub data Group { key glass: Stock?, pieces: List<Piece>, area: SquareMetres }

pub type SquareMetres = Decimal(2)

// Returns none unless the pane has that status, and a size.
fn piece_of(id: Str, pane: Pane, status: Status) -> Piece? {
  if pane.status() != status { return none }

  Piece {
    version: Version(id, pane),
    customer: pane.contact.name,
    name: pane.details.name,
    cutting: try pane.cutting(),
    needs_safety_glass: pane.details.needs_safety_glass(),
  }
}

// A sample may have been cleared away, so a pane that's missing isn't an error.
fn find_piece(staff: Staff, db: State, id: Str, status: Status) -> Piece? {
  if db.panes.has(id) { piece_of(id, access.any_pane(db, staff, id).pane, status) } else { none }
}

export query to_cut(staff: Staff, db: State) -> List<Group> {
  ids = db.panes.all_with_key(it => it.status, Status.approved.name).keys()
  grouped(ids.filter_map(id => find_piece(staff, db, id, :approved)))
}

// Only cut panes are given, so what she takes to the table can no longer change.
export query already_cut(staff: Staff, db: State, ids: Set<Text>) -> List<Group> {
  check_tick_count(ids.size)
  grouped(ids.keys().filter_map(id => find_piece(staff, db, id, :cut)))
}

// In stock order, and then those whose glass wasn't recorded.
fn grouped(pieces: [Piece]) -> List<Group> {
  in_order = pieces.sorted_by(it => (-it.square_millimetres(), it.version.sent, it.version.id[..]))
  var glasses = Stock.all.map(glass => some(glass))
  glasses.push(none)
  groups = glasses.map(glass => Group(glass, in_order.filter(it => it.cutting.glass == glass)))
  groups.filter(group => not group.pieces.is_empty())
}

// A hundredth of a square metre is 10,000 mm². Only the total is rounded, with halves up.
fn Group.new(glass: Stock?, pieces: List<Piece>) -> Group {
  total = pieces.sum(it => it.square_millimetres())
  Group { glass, pieces, area: SquareMetres.units((total + 5_000) / 10_000) }
}

fn Piece.square_millimetres(self) -> Int { @cutting.width * @cutting.height }

// ## Batches
//
// `ticked` has each row as it was when she ticked it. A batch is one change to the store, so all of
// its panes are saved or none is.

// Each pane goes through `bench.mark_cut`, so that it's cut and mailed just as it would be singly.
export mutation mark_all_cut(staff: Staff, edit db: State, edit tx: Tx, ticked: List<Piece>) {
  claim succeeds
    == (1 <= ticked.size <= 50
      and are_distinct(ticked)
      and every piece in ticked { is_as_ticked(old db, piece) })
  claim if succeeds {
    every piece in ticked {
      db.saved_pane(piece.version.id)?.stage == :cut(piece.cutting)
    }
  }

  claim if succeeds { is_batch_done(old db, db, ticked, :cut, tx.now) }

  check_ticks(staff, db, ticked, "Nothing was cut")

  spec at_first = db
  spec now = tx.now
  for done, piece in ticked {
    invariant is_batch_done(at_first, db, ticked[..done], :cut, now)

    // A pane that's given twice is refused here, since it's locked by then.
    bench.mark_cut(staff, edit db, edit tx, Seen.of(piece.version))
    prove at_first.saved_pane(piece.version.id) is some(was)
      and db.saved_pane(piece.version.id) is some(pane)
      and is_cut_as_approved(was, pane, now)
  }
}

// The bench has no call for one pane's glass, so this saves the rows itself. Its `decide` wouldn't
// suit, since that can write letters, and would refuse a pane that's given twice. Here the second
// time finds the pane already in that glass, and leaves it alone.
export mutation change_glass(
  staff: Staff,
  edit db: State,
  edit tx: Tx,
  ticked: List<Piece>,
  glass: Stock,
) {
  claim succeeds
    == (1 <= ticked.size <= 50 and every piece in ticked {
      is_as_ticked(old db, piece) and (glass.is_safety or not piece.needs_safety_glass)
    })

  claim if succeeds {
    every piece in ticked {
      db.saved_pane(piece.version.id)?.stage == :approved(Cutting { ..piece.cutting, glass })
    }
  }

  claim if succeeds {
    is_batch_done(old db, db, ticked, :change_glass(glass), tx.now)
  }

  claim if fails { identical(db, old db) }
  claim never uses pane_mail.tell_of_step

  check_ticks(staff, db, ticked, no_glass_changed)
  unsuited = ticked.filter(it => it.needs_safety_glass and not glass.is_safety)
  if not unsuited.is_empty() {
    fail calls.invalid("{no_glass_changed}, because safety glass is needed in {names(unsuited)}.")
  }

  spec at_first = db
  for done, piece in ticked {
    invariant is_batch_done(at_first, db, ticked[..done], :change_glass(glass), tx.now)

    var found = access.any_pane(db, staff, piece.version.id)
    found.pane.change_glass(glass, tx.now)
    prove at_first.saved_pane(piece.version.id) is some(was)
      and is_reglazed(was, found.pane, glass, tx.now)
    db.panes.put(piece.version.id, Private(found.owner, found.pane))
  }
}

const no_glass_changed = "No glass was changed"

// If any pane isn't as she ticked it, the refusal begins with `outcome` and names each.
fn check_ticks(staff: Staff, db: State, ticked: [Piece], outcome: Str) {
  check_tick_count(ticked.size)
  changed = ticked.filter(it => find_piece(staff, db, it.version.id, :approved) != it)
  if changed.is_empty() { return }

  (has, it) = if changed.size == 1 { ("has", "it") } else { ("have", "them") }
  fail calls.invalid("{outcome}, because {names(changed)} {has} changed since you ticked {it}.")
}

fn names(pieces: [Piece]) -> Text {
  pieces.map(it => whose_pane(it.name, it.customer)).join(", ")
}

// ## What the batches' claims say

spec fn are_distinct(pieces: [Piece]) -> Bool {
  every j in 0..pieces.size {
    every i in 0..j { pieces[i].version.id != pieces[j].version.id }
  }
}

spec fn is_as_ticked(db: State, piece: Piece) -> Bool {
  bench.pane_at(db, piece.version) is some(pane)
    and pane.stage == :approved(piece.cutting)
    and piece.name == pane.details.name
    and piece.customer == pane.contact.name
    and piece.needs_safety_glass == pane.details.needs_safety_glass()
}

// What's done to each pane of a batch.
type Batch = cut | change_glass(Stock)

// Whether that has been done to each of these panes, and no other has changed.
spec fn is_batch_done(
  before: State,
  after: State,
  pieces: [Piece],
  batch: Batch,
  now: Moment,
) -> Bool {
  identical(after.names, before.names) and every id: Text {
    if pieces.any(it => it.version.id == id) {
      after.panes.row(id)?.owner == before.panes.row(id)?.owner
        and before.saved_pane(id) is some(was)
        and after.saved_pane(id) is some(pane)
        and match batch {
          :cut => is_cut_as_approved(was, pane, now)
          :change_glass(glass) => is_reglazed(was, pane, glass, now)
        }
    } else {
      identical(after.panes.row(id), before.panes.row(id))
    }
  }
}

spec fn is_cut_as_approved(was: Pane, pane: Pane, now: Moment) -> Bool {
  :approved(cutting) = was.stage else return false
  identical(pane, Pane { ..was, stage: :cut(cutting), history: pane.history })
    and identical(pane.history, was.history + [Entry { at: now, event: :cut }])
}

// A pane gains one entry, unless it was already in that glass.
spec fn is_reglazed(was: Pane, pane: Pane, glass: Stock, now: Moment) -> Bool {
  :approved(cutting) = was.stage else return false
  if cutting.glass == glass { return identical(pane, was) }

  stage = Stage.approved(Cutting { ..cutting, glass })
  identical(pane, Pane { ..was, stage, history: pane.history })
    and identical(pane.history, was.history + [Entry { at: now, event: :glass_changed(glass) }])
}
