// These build an opening from its corners, measure it as a customer would, and compare what's
// worked out from the readings with the corners themselves.
import ./readings { Length }

data Corner { x: F64, y: F64 }
data Opening { top_left: Corner, top_right: Corner, bottom_left: Corner, bottom_right: Corner }

type Side = Int where 300 <= it <= 2_000
type Shift = Int where -12 <= it <= 12

// The sill is level, and y goes up.
fn opening(width: Side, height: Side, left: Shift, right: Shift, rise: Shift = 0) -> Opening {
  Opening {
    top_left: Corner { x: F64(left), y: F64(height) },
    top_right: Corner { x: F64(width + right), y: F64(height + rise) },
    bottom_left: Corner { x: 0.0, y: 0.0 },
    bottom_right: Corner { x: F64(width), y: 0.0 },
  }
}

fn tape(a: Corner, b: Corner) -> Length { whole((a.x - b.x).hypot(a.y - b.y).round()) }

fn midway(a: Corner, b: Corner) -> Corner { Corner { x: (a.x + b.x) / 2.0, y: (a.y + b.y) / 2.0 } }

fn Opening.measured(self) -> Readings {
  Readings {
    top: tape(@top_left, @top_right),
    across_middle: tape(midway(@top_left, @bottom_left), midway(@top_right, @bottom_right)),
    bottom: tape(@bottom_left, @bottom_right),
    left: tape(@top_left, @bottom_left),
    down_middle: tape(midway(@top_left, @top_right), midway(@bottom_left, @bottom_right)),
    right: tape(@top_right, @bottom_right),
    from_left: tape(@top_left, @bottom_right),
    from_right: tape(@top_right, @bottom_left),
  }
}

fn Corner.turned(self, angle: F64) -> Corner {
  Corner { x: @x * angle.cos() - @y * angle.sin(), y: @x * angle.sin() + @y * angle.cos() }
}

// Tries the pane at every angle, and returns the least that has to come off it.
fn Opening.least_clearance(self) -> F64 {
  readings = @measured()
  (width, height) = (min(readings.top, readings.bottom), min(readings.left, readings.right))
  var least = 1_000.0
  for step in -500..=500 {
    angle = F64(step) / 10_000.0
    (a, b) = (@top_left.turned(angle), @top_right.turned(angle))
    (c, d) = (@bottom_left.turned(angle), @bottom_right.turned(angle))
    too_wide = F64(width) - (min(b.x, d.x) - max(a.x, c.x))
    too_tall = F64(height) - (min(a.y, b.y) - max(c.y, d.y))
    least = min(least, max(too_wide, too_tall))
  }

  max(least, 0.0)
}

test "the lean is how far the top has moved, and which way" {
  expect describe_lean(lean(opening(600, 800, 10, 10).measured())) == "10 mm right"
  expect describe_lean(lean(opening(600, 800, -5, -5).measured())) == "5 mm left"
  expect describe_lean(lean(opening(600, 800, -4, 4).measured())) == "Square"
}

test "plumb sides don't lean, though the head slopes" {
  expect lean(opening(300, 1500, 0, 0, rise: 4).measured()) == 0
}

test "the lean is how far the top has moved, however the sides taper or the head slopes" (
  width: Side,
  height: Side,
  left: Shift,
  right: Shift,
  rise: Shift,
) {
  // Four readings are each rounded by up to half a millimetre, which counts for more in a narrow
  // opening. The answer is rounded too.
  rounding = (F64(width).hypot(F64(height)) + F64(height)) / (2.0 * F64(width)) + 0.7
  found = lean(opening(width, height, left, right, rise).measured())
  expect (F64(found) - F64(left + right) / 2.0).abs() <= rounding
}

// 10 × 600 / (600 + 800) is 4.3, which is rounded up before the extra millimetre is added.
test "a lean of 10 mm in 600 by 800 needs 6 mm, and a mere taper needs only 1" {
  expect clearance_as_measured(opening(600, 800, 10, 10).measured()) == 6
  expect clearance_as_measured(opening(600, 800, 0, 12).measured()) == 1
}

test "a pane goes into a leaning opening with the clearance that's advised" (
  width: Side,
  height: Side,
) {
  for shift in -12..=12 {
    built = opening(width, height, shift, shift)
    expect F64(clearance_as_measured(built.measured())) >= built.least_clearance()
  }
}

// Each reading is rounded to a millimetre, and the answer is rounded up and has 1 mm added.
test "the clearance as measured is close to what trying every angle finds" (
  width: Side,
  height: Side,
  left: Shift,
  right: Shift,
  rise: Shift,
) {
  built = opening(width, height, left, right, rise)
  expect -0.5 <= F64(clearance_as_measured(built.measured())) - built.least_clearance() <= 3.5
}

test "any readings at all get an answer" (readings: Readings) {
  expect clearance_as_measured(readings) >= 1
  expect (lean(readings) > 0) == describe_lean(lean(readings)).ends_with("right")
}

type Slip = Int where 0 <= it <= 100

test "a reading that's in doubt for being too long gets the warning that its middle one would" (
  width: Side,
  height: Side,
  left: Shift,
  right: Shift,
  rise: Shift,
  slips: List<(Line, Slip)>,
) {
  exact = opening(width, height, left, right, rise).measured()
  var typed = copy exact
  for (line, slip) in slips { typed.set(line, exact.at(line) + slip) }

  for line in Line.all {
    if line.direction is :diagonal { continue }
    middle = line.direction.lines().map(it => typed.at(it)).sorted()[1]
    if typed.at(line) - middle <= 5 { continue }

    var mended = copy typed
    mended.set(line, middle)
    for clearance in 1..=20 {
      expect may_bind(typed, clearance) == may_bind(mended, clearance)
    }
  }
}
