// Where an opening and its tapes go in a drawing. The drawing's units are called pixels here.
import ../../share/lean { lean }
import ../../share/readings { Direction, Entered, Line, complete, typical }

pub data Point { x: F64, y: F64 }

const centre = Point { x: 215.0, y: 232.0 }

// The longer side is drawn this long. The shorter is kept long enough for its three labels.
const longest_side = 290.0
const shortest_side = 170.0

// No fault moves the outline further than this, so a wild reading still makes a picture.
const furthest_shift = 30.0

// The pixels for each millimetre of a fault that's exaggerated. It's the same for every opening, so
// the worse one always looks worse.
const exaggerated_scale = 3.0

// The outer tapes are a little way in from the corners. The sides are at -1 and 1.
const outer_tape = 0.72

// How much longer an opening is than usual, at its start, its middle and its end.
data Faults { start: F64, middle: F64, end: F64 }

// Every field is in pixels.
pub type Shape { width: F64, height: F64, widths: Faults, heights: Faults, lean: F64 }

pub fn Shape.new(entered: Entered, is_exaggerated: Bool) -> Shape {
  (width, height) = size_so_far(entered)
  scale = longest_side / max(width, height)
  (widths, heights) = (faults(entered, :width), faults(entered, :height))
  leaning = if complete(entered) is some(readings) { F64(lean(readings)) } else { 0.0 }

  // A height's fault is all at the top, where there's the least room.
  worst = max(1.0, max(leaning.abs(), max(widths.worst(), 2.0 * heights.worst())))
  zoom = min(if is_exaggerated { exaggerated_scale } else { scale }, furthest_shift / worst)
  Shape {
    width: max(shortest_side, width * scale),
    height: max(shortest_side, height * scale),
    widths: widths.times(zoom),
    heights: heights.times(zoom),
    lean: leaning * zoom,
  }
}

// Until both a width and a height are in, the opening is drawn as an ordinary upright window.
fn size_so_far(entered: Entered) -> (F64, F64) {
  match (typical(entered, :width), typical(entered, :height)) {
    (some(width), some(height)) => (F64(width), F64(height))
    (some(width), none) => (F64(width), F64(width) * 1.25)
    (none, some(height)) => (F64(height) * 0.8, F64(height))
    (none, none) => (800.0, 1000.0)
  }
}

fn faults(entered: Entered, direction: Direction) -> Faults {
  usual: Int = typical(entered, direction) else 0
  [start, middle, end] = direction.lines().map(line => F64((entered.get(line) else usual) - usual))
    else panic("a side is measured in three places")
  Faults { start, middle, end }
}

fn Faults.worst(self) -> F64 { max(@start.abs(), max(@middle.abs(), @end.abs())) }

fn Faults.times(self, zoom: F64) -> Faults {
  Faults { start: @start * zoom, middle: @middle * zoom, end: @end * zoom }
}

fn Faults.at(self, place: F64) -> F64 {
  @middle + place.abs() * ((if place < 0.0 { @start } else { @end }) - @middle)
}

// `across` and `down` each run from -1 to 1. The sill stays put, and the top leans.
fn Shape.point(self, across: F64, down: F64) -> Point {
  Point {
    x: centre.x + across * (@width + @widths.at(down)) / 2.0 + @lean * (1.0 - down) / 2.0,
    y: centre.y + down * @height / 2.0 - @heights.at(across) * (1.0 - down) / 2.0,
  }
}

// The corners and the middle of each side, clockwise from the top left, as a polygon takes them.
pub fn Shape.outline(self) -> Text {
  places = [(-1, -1), (0, -1), (1, -1), (1, 0), (1, 1), (0, 1), (-1, 1), (-1, 0)]
  places.map(((across, down)) => @point(F64(across), F64(down)).text()).join(" ")
}

// The same opening with no faults.
pub fn Shape.if_square(self) -> Shape {
  no_faults = Faults { start: 0.0, middle: 0.0, end: 0.0 }
  Shape { ..self, widths: no_faults, heights: no_faults, lean: 0.0 }
}

// A tape ends on the side where its label is.
pub fn Shape.tape(self, line: Line) -> (Point, Point) {
  place = place_of(line)
  match line.direction {
    :width => (@point(-1.0, place), @point(1.0, place))
    :height => (@point(place, -1.0), @point(place, 1.0))
    :diagonal => (@point(-place, 1.0), @point(place, -1.0))
  }
}

// Widths are labelled on the right, heights below, and diagonals above their top corners.
pub fn Shape.label(self, line: Line) -> Point {
  place = place_of(line)
  (right, below) = (@width / 2.0, @height / 2.0)
  match line.direction {
    :width => Point { x: centre.x + right + 72.0, y: centre.y + place * below }
    :height => Point { x: centre.x + place * right, y: centre.y + below + 56.0 }
    :diagonal => Point { x: centre.x + place * right, y: centre.y - below - 54.0 }
  }
}

table place_of(line: Line) -> F64 {
  :top or :left                  => -outer_tape
  :across_middle or :down_middle => 0.0
  :bottom or :right              => outer_tape
  :from_left                     => -1.0
  :from_right                    => 1.0
}

pub fn Point.text(self) -> Text { "{@x.to_fixed(1)},{@y.to_fixed(1)}" }

// The distance to another point, and its direction in degrees.
pub fn Point.toward(self, other: Point) -> (F64, F64) {
  (run, fall) = (other.x - @x, other.y - @y)
  (run.hypot(fall), fall.atan2(run).to_degrees())
}
