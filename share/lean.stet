// How far an opening is out of square, and what that costs. The readings can't say whether it's
// the sides or the sill that has moved, so the sill is taken to be level.
import ./readings { Readings }

// How many millimetres the top is to the right of the sill. It's negative for a lean to the left.
pub fn lean(readings: Readings) -> Int { whole(exact_lean(readings).round()) }

pub fn describe_lean(readings: Readings) -> Text {
  millimetres = lean(readings)
  if millimetres == 0 { return "Square" }
  "{millimetres.abs()} mm {if millimetres > 0 { "right" } else { "left" }}"
}

// About the least clearance with which a square pane goes in. The tightest readings don't allow
// for a lean, since every width and height of a leaning opening can agree.
pub fn clearance_needed(readings: Readings) -> Int {
  (width, height) = (mean(readings.top, readings.bottom), mean(readings.left, readings.right))

  // These are angles. An opening that tapers has room to spare at its wide end, and the pane can
  // turn into that.
  tilt = exact_lean(readings).abs() / height
  spare = F64((readings.top - readings.bottom).abs()) / (2.0 * height)
    + F64((readings.left - readings.right).abs()) / (2.0 * width)

  // The pane turns part of the way, so that the width's clearance and the height's share the rest.
  whole((max(0.0, tilt - spare) * width * height / (width + height)).ceil())
}

// By the law of cosines, the squares of the diagonals differ by four times the width by the lean.
fn exact_lean(readings: Readings) -> F64 {
  difference = readings.from_right * readings.from_right - readings.from_left * readings.from_left
  F64(difference) / (4.0 * mean(readings.top, readings.bottom))
}

fn mean(a: Int, b: Int) -> F64 { F64(a + b) / 2.0 }

fn whole(number: F64) -> Int {
  number.to_int() else panic("lengths are bounded, and never zero")
}
