// Finds the readings that disagree with the rest. A doubt never stops a pane from being sent or
// approved, since some openings really are crooked.
import ./readings { Direction, Entered, Length, Line, Readings, typical }

// How many millimetres a width or a height may be from the middle one of its three.
const side_tolerance = 5

// How many millimetres a diagonal may be from that of a square opening.
const diagonal_tolerance = 6

// When an opening leans, one diagonal grows as much as the other shrinks. That's believed up to
// this many millimetres each.
const lean_tolerance = 25

// An opening is very small if all its widths and heights are under this many millimetres.
const very_small_limit = 250

pub data Doubt { key line: Line, length: Length, expected: Int }

pub fn doubts(entered: Entered) -> List<Doubt> {
  side_doubts(entered, :width) + side_doubts(entered, :height) + diagonal_doubts(entered)
}

// Readings that are all in centimetres agree with one another, so only their size gives them away.
pub fn is_very_small(readings: Readings) -> Bool {
  Line.all.all(line => line.direction is :diagonal or readings.at(line) < very_small_limit)
}

pub fn Doubt.reason(self) -> Text {
  gap = (@length - @expected).abs()
  way = if @length > @expected { "longer" } else { "shorter" }
  others = match @line.direction {
    :width => "the other widths suggest"
    :height => "the other heights suggest"
    :diagonal => "the widths and heights suggest"
  }

  "{@line.letter} is {gap} mm {way} than {others}."
}

// With only two readings there's no telling which is wrong, so this waits for all three.
fn settled(entered: Entered, direction: Direction) -> Length? {
  if direction.lines().all(line => entered.has(line)) { typical(entered, direction) } else { none }
}

fn compared(entered: Entered, direction: Direction, expected: Int) -> List<Doubt> {
  direction.lines().filter_map(line => Doubt { line, length: try entered.get(line), expected })
}

fn Doubt.excess(self) -> Int { @length - @expected }

fn side_doubts(entered: Entered, direction: Direction) -> List<Doubt> {
  expected = settled(entered, direction) else return []
  compared(entered, direction, expected).filter(it => it.excess().abs() > side_tolerance)
}

fn diagonal_doubts(entered: Entered) -> List<Doubt> {
  width = settled(entered, :width) else return []
  height = settled(entered, :height) else return []
  if_square = F64(width).hypot(F64(height)).round().to_int() else panic("lengths are bounded")
  diagonals = compared(entered, :diagonal, if_square)

  // A diagonal by itself may yet be balanced by the other.
  may_be_lean = diagonals.size < 2 or diagonals.sum(it => it.excess()).abs() <= diagonal_tolerance
  tolerance = if may_be_lean { lean_tolerance } else { diagonal_tolerance }
  diagonals.filter(it => it.excess().abs() > tolerance)
}
