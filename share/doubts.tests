import ./readings { Readings }

// Its diagonals are exactly 1000.
const square = Readings {
  top: 600,
  across_middle: 600,
  bottom: 600,
  left: 800,
  down_middle: 800,
  right: 800,
  from_left: 1000,
  from_right: 1000,
}

fn doubted(readings: Readings) -> Text {
  doubts(readings.entered()).map(doubt => doubt.line.letter).join("")
}

test "one bad reading is pointed at, and no other" (line: Line, length: Length) {
  var readings = square
  readings.set(line, length)
  is_bad = (length - square.at(line)).abs() > if line.direction is :diagonal { 6 } else { 5 }
  expect doubted(readings) == if is_bad { line.letter } else { "" }
}

test "a side may be 5 mm out, and a diagonal 6" {
  expect doubted(Readings { ..square, top: 605, right: 795, from_left: 1006 }) == ""
  expect doubted(Readings { ..square, top: 606, right: 794, from_left: 1007 }) == "AFG"
}

test "when all three differ, the outer two are pointed at" {
  expect doubted(Readings { ..square, top: 600, across_middle: 620, bottom: 580 }) == "BC"
}

test "diagonals that balance are a lean, until it's too great to believe" {
  expect doubted(Readings { ..square, from_left: 975, from_right: 1025 }) == ""
  expect doubted(Readings { ..square, from_left: 974, from_right: 1026 }) == "GH"
  expect doubted(Readings { ..square, from_left: 1010, from_right: 1010 }) == "GH"
}

test "nothing is pointed at until there's enough to go by" {
  var entered = Entered()
  expect doubts(entered).is_empty()
  entered[:top] = 600
  entered[:bottom] = 900
  entered[:from_left] = 4000
  expect doubts(entered).is_empty()
}

test "the first diagonal is only pointed at if no lean could explain it" {
  var entered = Readings { ..square, from_left: 1020 }.entered()
  entered.retain((line, _) => line != :from_right)
  expect doubts(entered).is_empty()
  entered[:from_left] = 1100
  expect doubts(entered).map(it => it.reason())
    == ["G is 100 mm longer than the widths and heights suggest."]
}

// The rules in NOTES.md, written out again with nothing from doubts.stet.
fn plainly_doubted(entered: Entered) -> List<Line> {
  widths = plain_middle(entered, [Line.top, :across_middle, :bottom])
  heights = plain_middle(entered, [Line.left, :down_middle, :right])
  Line.all.filter(line => {
    length = entered.get(line) else return false
    if line is :top | :across_middle | :bottom { return (length - (widths else length)).abs() > 5 }
    if line is :left | :down_middle | :right { return (length - (heights else length)).abs() > 5 }

    (some(width), some(height)) = (widths, heights) else return false
    var diagonal = 0
    while diagonal * (diagonal + 1) < width * width + height * height { diagonal += 1 }
    other = entered.get(if line is :from_left { :from_right } else { :from_left })
    is_lean = if other is some(second) { (length + second - 2 * diagonal).abs() <= 6 } else { true }
    (length - diagonal).abs() > if is_lean { 25 } else { 6 }
  })
}

fn plain_middle(entered: Entered, lines: [Line]) -> Int? {
  (a, b, c) = (try entered.get(lines[0]), try entered.get(lines[1]), try entered.get(lines[2]))
  a + b + c - min(a, min(b, c)) - max(a, max(b, c))
}

type Side = Int where 150 <= it <= 3_400
type Slip = Int where -8 <= it <= 8
type Lean = Int where -30 <= it <= 30

// Each reading is near a tolerance, since readings that are drawn at random are all far out.
test "what's pointed at agrees with a plain model, for any opening" (
  width: Side,
  height: Side,
  lean: Lean,
  slips: [Slip; 8],
  missing: Line?,
) {
  diagonal = F64(width).hypot(F64(height)).to_int() else panic("sides are bounded")
  true_lengths = [width, width, width, height, height, height, diagonal + lean, diagonal - lean]
  var entered = Entered()
  for i, line in Line.all {
    if line != missing { entered[line] = true_lengths[i] + slips[i] }
  }

  expect doubts(entered).map(doubt => doubt.line) == plainly_doubted(entered)
}
