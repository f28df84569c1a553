// How far an opening is out of square, and what that costs. The readings can't say whether it's
// the sides or the sill that has moved, so the sill is taken to be level.
import ./cutting { Clearance }
import ./doubts { doubts }
import ./readings { Line, Readings }

// How many millimetres the top is to the right of the sill. It's negative for a lean to the left.
pub fn lean(readings: Readings) -> Int {
  // A taller side lengthens the diagonal that starts at its top, even if nothing leans.
  difference = squared_difference(readings.from_right, readings.from_left)
    - squared_difference(readings.right, readings.left)

  // This is the law of cosines, at each end of the sill.
  whole((difference / (4.0 * F64(readings.bottom))).round())
}

// The lean to put in words. Returns none while a reading that bears on it is in doubt.
pub fn trusted_lean(readings: Readings) -> Int? {
  if doubts(readings.entered()).any(it => bears_on_lean(it.line)) { none } else { lean(readings) }
}

// Whether a slip in this reading would give a false lean.
fn bears_on_lean(line: Line) -> Bool { line is :bottom | :left | :right | :from_left | :from_right }

pub fn describe_lean(millimetres: Int) -> Text {
  if millimetres == 0 { return "Square" }
  "{millimetres.abs()} mm {if millimetres > 0 { "right" } else { "left" }}"
}

// About the least clearance with which a square pane goes in, if every reading is right. The figure
// that the glazier is told comes from `advise`, and may be more. The tightest readings don't allow
// for a lean, since a leaning opening's widths and heights can agree.
pub fn clearance_as_measured(readings: Readings) -> Int {
  (width, height) = (mean(readings.top, readings.bottom), mean(readings.left, readings.right))

  // These are angles. The tilt is how far the opening's two centre lines are from square. An
  // opening that tapers has room to spare at its wide end, and the pane can turn into that.
  tilt = squared_difference(readings.from_right, readings.from_left).abs() / (4.0 * width) / height
  spare = F64((readings.top - readings.bottom).abs()) / (2.0 * height)
    + F64((readings.left - readings.right).abs()) / (2.0 * width)

  // The pane turns part of the way, so that the width's clearance and the height's share the rest.
  if_exact = max(0.0, tilt - spare) * width * height / (width + height)

  // The readings are only whole millimetres, so they may understate the lean.
  whole(if_exact.ceil()) + 1
}

// The clearance that she's told a pane needs, and the readings that this supposes are slips. It
// supposes that the diagonals are right, even if one is in doubt.
pub data Advice { clearance: Int, slips: List<Line>, has_doubted_diagonal: Bool }

// A width or a height that's too long looks like a taper, and so like room that may not be there.
// One that's too short is left as it is, since it already makes the glass smaller.
pub fn advise(readings: Readings) -> Advice {
  doubted = doubts(readings.entered())
  has_doubted_diagonal = doubted.any(it => it.line.direction is :diagonal)
  too_long = doubted.filter(it => it.line.direction is not :diagonal and it.length > it.expected)
  var mended = copy readings
  for doubt in too_long { mended.set(doubt.line, doubt.expected) }

  (as_measured, if_slips) = (clearance_as_measured(readings), clearance_as_measured(mended))
  if if_slips <= as_measured {
    return Advice { clearance: as_measured, slips: [], has_doubted_diagonal }
  }

  Advice { clearance: if_slips, slips: too_long.map(it => it.line), has_doubted_diagonal }
}

pub fn may_bind(readings: Readings, clearance: Clearance) -> Bool {
  clearance < advise(readings).clearance
}

fn squared_difference(a: Int, b: Int) -> F64 { F64(a * a - b * b) }

fn mean(a: Int, b: Int) -> F64 { F64(a + b) / 2.0 }

fn whole(number: F64) -> Int {
  number.to_int() else panic("lengths are bounded, and never zero")
}
