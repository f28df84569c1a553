// The openings that tests measure, and what their customers say of them.
import ../../share/details { Details, GlassKind, Place }
import ../../share/readings { Length, Readings }

// The tightest width is 600, at the bottom, and the tightest height is 799, at the middle. So at
// the usual clearance it's cut at 597 × 796. A pane that's called "Kitchen" starts from these
// readings.
pub const kitchen = Readings {
  top: 602,
  across_middle: 601,
  bottom: 600,
  left: 800,
  down_middle: 799,
  right: 801,
  from_left: 1001,
  from_right: 1000,
}

// It's dead square, and is cut at 597 × 797. So is any pane that's called "Dormer".
pub const dormer = square(600, 800)

// Its top is 10 mm to the left of its sill.
pub const leaning = Readings {
  top: 600,
  across_middle: 600,
  bottom: 600,
  left: 800,
  down_middle: 800,
  right: 800,
  from_left: 1006,
  from_right: 994,
}

// In the order of their letters, from A to H.
pub fn lettered(lengths: [Length; 8]) -> Readings {
  [top, across_middle, bottom, left, down_middle, right, from_left, from_right] = lengths
  Readings { top, across_middle, bottom, left, down_middle, right, from_left, from_right }
}

// A square opening, with true diagonals.
pub fn square(width: Length, height: Length) -> Readings {
  diagonal = Length(F64(width).hypot(F64(height)).round().to_int() else panic("it's bounded"))
  lettered([width, width, width, height, height, height, diagonal, diagonal])
}

pub fn named(name: Str, asked_for: GlassKind = :clear, place: Place? = Place.elsewhere) -> Details {
  Details { name, glass: asked_for, message: "", place }
}
