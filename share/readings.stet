// The eight readings of a window opening, in whole millimetres.

// The lower limit also catches most readings that were typed in centimetres or inches.
pub type Length = Int
  where 100 <= it <= 5_000, "Enter whole millimetres, from 100 to 5000. For 60.5 cm, type 605."

pub type Direction = width | height | diagonal

// Where the tape is held. The form, the drawings and the mail all call a line by its letter.
pub table Line  | letter: Str | direction: Direction | title: Str {
  top           | "A"         | :width               | "Width at the top"
  across_middle | "B"         | :width               | "Width at the middle"
  bottom        | "C"         | :width               | "Width at the bottom"
  left          | "D"         | :height              | "Height on the left"
  down_middle   | "E"         | :height              | "Height at the middle"
  right         | "F"         | :height              | "Height on the right"
  from_left     | "G"         | :diagonal            | "Diagonal from top left"
  from_right    | "H"         | :diagonal            | "Diagonal from top right"
}

pub data Readings {
  top: Length,
  across_middle: Length,
  bottom: Length,
  left: Length,
  down_middle: Length,
  right: Length,
  from_left: Length,
  from_right: Length,
}

pub fn Readings.at(self, line: Line) -> Length {
  match line {
    :top => @top
    :across_middle => @across_middle
    :bottom => @bottom
    :left => @left
    :down_middle => @down_middle
    :right => @right
    :from_left => @from_left
    :from_right => @from_right
  }
}

pub fn Readings.set(edit self, line: Line, length: Length) {
  claim @at(line) == length
  claim every other: Line { other == line or @at(other) == old @at(other) }

  match line {
    :top => @top = length
    :across_middle => @across_middle = length
    :bottom => @bottom = length
    :left => @left = length
    :down_middle => @down_middle = length
    :right => @right = length
    :from_left => @from_left = length
    :from_right => @from_right = length
  }
}

// The readings that have been entered so far.
pub type Entered = Map<Line, Length>

pub fn Readings.entered(self) -> Entered { Map.of(Line.all, line => (line, @at(line))) }

// Returns none until all eight are in.
pub fn complete(entered: Entered) -> Readings? {
  claim (result is none) == any line: Line { not entered.has(line) }
  claim if result is some(readings) {
    every line: Line { entered.get(line) == readings.at(line) }
  }

  Readings {
    top: try entered.get(:top),
    across_middle: try entered.get(:across_middle),
    bottom: try entered.get(:bottom),
    left: try entered.get(:left),
    down_middle: try entered.get(:down_middle),
    right: try entered.get(:right),
    from_left: try entered.get(:from_left),
    from_right: try entered.get(:from_right),
  }
}

pub fn Direction.lines(self) -> List<Line> { Line.all.filter(line => line.direction == self) }

// The middle one of a direction's readings so far, which one bad reading in three can't move far.
pub fn typical(entered: Entered, direction: Direction) -> Length? {
  lengths = direction.lines().filter_map(line => entered.get(line)).sorted()
  lengths.get((lengths.size - 1) / 2)
}
