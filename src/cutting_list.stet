// The glazier's cutting list. Every export here takes `Staff`, so customers are refused.
import calls { Seen }
import fields
import server/backend { Staff, Tx }
import ../share/cutting { Cutting }
import ../share/history { Status }
import ../share/stock { Stock }
import ../share/ticks { check_tick_count, whose_pane }
import ./access
import ./bench { Version }
import ./pane { Pane }
import ./state { State }

// One row of the list: a pane that's approved or cut.
pub data Piece {
  version: Version,
  customer: Text,
  name: Text,
  cutting: Cutting,
  needs_safety_glass: Bool,
}

pub Piece is fields.Fields

// The pieces of one glass. `area` is in square metres.
pub data Group { key glass: Stock?, pieces: List<Piece>, area: SquareMetres }

pub type SquareMetres = Decimal(2)

// Returns none unless the pane has that status, and a size.
fn piece_of(id: Str, pane: Pane, status: Status) -> Piece? {
  if pane.status() != status { return none }

  Piece {
    version: Version(id, pane),
    customer: pane.contact.name,
    name: pane.details.name,
    cutting: try pane.cutting(),
    needs_safety_glass: pane.details.needs_safety_glass(),
  }
}

// A sample may have been cleared away, so a pane that's missing isn't an error.
fn find_piece(staff: Staff, db: State, id: Str, status: Status) -> Piece? {
  if db.panes.has(id) { piece_of(id, access.any_pane(db, staff, id).pane, status) } else { none }
}

export query to_cut(staff: Staff, db: State) -> List<Group> {
  ids = db.panes.all_with_key(it => it.status, Status.approved.name).keys()
  grouped(ids.filter_map(id => find_piece(staff, db, id, :approved)))
}

// Only cut panes are given, so what she takes to the table can no longer change.
export query already_cut(staff: Staff, db: State, ids: Set<Text>) -> List<Group> {
  check_tick_count(ids.size)
  grouped(ids.keys().filter_map(id => find_piece(staff, db, id, :cut)))
}

// `ticked` has each row as it was when she ticked it. They're cut in one change, so all are saved
// or none is.
export mutation mark_all_cut(staff: Staff, edit db: State, edit tx: Tx, ticked: List<Piece>) {
  check_tick_count(ticked.size)
  changed = ticked.filter(it => find_piece(staff, db, it.version.id, :approved) != it)
  if not changed.is_empty() { fail calls.invalid(none_was_cut(changed)) }

  // A pane that's given twice is refused here, since it's locked by then.
  for piece in ticked {
    bench.mark_cut(staff, edit db, edit tx, Seen.of(piece.version))
  }
}

fn none_was_cut(changed: [Piece]) -> Text {
  names = changed.map(it => whose_pane(it.name, it.customer)).join(", ")
  (has, it) = if changed.size == 1 { ("has", "it") } else { ("have", "them") }
  "Nothing was cut, because {names} {has} changed since you ticked {it}."
}

// In stock order, and then those whose glass wasn't recorded.
fn grouped(pieces: [Piece]) -> List<Group> {
  in_order = pieces.sorted_by(it => (-it.square_millimetres(), it.version.sent, it.version.id[..]))
  var glasses = Stock.all.map(glass => some(glass))
  glasses.push(none)
  groups = glasses.map(glass => Group(glass, in_order.filter(it => it.cutting.glass == glass)))
  groups.filter(group => not group.pieces.is_empty())
}

// A hundredth of a square metre is 10,000 mm². Only the total is rounded, with halves up.
fn Group.new(glass: Stock?, pieces: List<Piece>) -> Group {
  total = pieces.sum(it => it.square_millimetres())
  Group { glass, pieces, area: SquareMetres.units((total + 5_000) / 10_000) }
}

fn Piece.square_millimetres(self) -> Int { @cutting.width * @cutting.height }
