// The glazier's cutting list. Every export here takes `Staff`, so customers are refused.
import fields
import server/backend { Staff }
import ../share/cutting { Cutting }
import ../share/history { Status }
import ../share/stock { Stock }
import ./access
import ./bench { Version }
import ./pane { Pane }
import ./state { State }

// One row of the list: a pane that's approved or cut.
pub data Piece {
  version: Version,
  customer: Text,
  name: Text,
  cutting: Cutting,
  needs_safety_glass: Bool,
}

pub Piece is fields.Fields

// The pieces of one glass. `area` is in square metres.
pub data Group { key glass: Stock?, pieces: List<Piece>, area: SquareMetres }

pub type SquareMetres = Decimal(2)

// Returns none unless the pane has that status, and a size.
fn piece_of(id: Str, pane: Pane, status: Status) -> Piece? {
  if pane.status() != status { return none }

  Piece {
    version: Version(id, pane),
    customer: pane.contact.name,
    name: pane.details.name,
    cutting: try pane.cutting(),
    needs_safety_glass: pane.details.needs_safety_glass(),
  }
}

export query to_cut(staff: Staff, db: State) -> List<Group> {
  ids = db.panes.all_with_key(it => it.status, Status.approved.name).keys()
  grouped(ids.filter_map(id => piece_of(id, access.any_pane(db, staff, id).pane, :approved)))
}

// In stock order, and then those whose glass wasn't recorded.
fn grouped(pieces: [Piece]) -> List<Group> {
  in_order = pieces.sorted_by(it => (-it.square_millimetres(), it.version.sent, it.version.id[..]))
  var glasses = Stock.all.map(glass => some(glass))
  glasses.push(none)
  groups = glasses.map(glass => Group(glass, in_order.filter(it => it.cutting.glass == glass)))
  groups.filter(group => not group.pieces.is_empty())
}

// A hundredth of a square metre is 10,000 mm². Only the total is rounded, with halves up.
fn Group.new(glass: Stock?, pieces: List<Piece>) -> Group {
  total = pieces.sum(it => it.square_millimetres())
  Group { glass, pieces, area: SquareMetres.units((total + 5_000) / 10_000) }
}

fn Piece.square_millimetres(self) -> Int { @cutting.width * @cutting.height }
