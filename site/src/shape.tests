import ../../share/readings { Readings }

// It's drawn 217.5 wide and 290 high, from 106.25 to 323.75 and from 87 to 377.
const square = Readings {
  top: 600,
  across_middle: 600,
  bottom: 600,
  left: 800,
  down_middle: 800,
  right: 800,
  from_left: 1000,
  from_right: 1000,
}

fn exaggerated(readings: Readings) -> Shape { Shape(readings.entered(), true) }

test "an opening is drawn in proportion" {
  shape = exaggerated(square)
  expect shape.point(-1.0, -1.0) == Point { x: 106.25, y: 87.0 }
  expect shape.point(1.0, 1.0) == Point { x: 323.75, y: 377.0 }
}

test "a lean of 5 mm to the right moves the top 15 pixels, and leaves the sill" {
  shape = exaggerated(Readings { ..square, from_left: 997, from_right: 1003 })
  expect shape.point(-1.0, -1.0).x == 121.25 and shape.point(-1.0, 1.0).x == 106.25
}

test "a tight reading pinches the outline just where it was taken" {
  shape = exaggerated(Readings { ..square, top: 596, right: 798, from_left: 999, from_right: 997 })
  expect shape.point(1.0, -1.0) == Point { x: 317.75, y: 93.0 }
  expect shape.point(-1.0, 1.0) == Point { x: 106.25, y: 377.0 }
}

test "each tape is where its name says" {
  shape = exaggerated(square)
  expect shape.tape(:top).0.y < centre.y < shape.tape(:bottom).0.y
  expect shape.tape(:left).0.x < centre.x < shape.tape(:right).0.x
  expect shape.tape(:from_left) == (Point { x: 323.75, y: 377.0 }, Point { x: 106.25, y: 87.0 })
}

test "whatever is entered, the outline stays on the page" (entered: Entered, is_exaggerated: Bool) {
  corner = Shape(entered, is_exaggerated).point(each(-1.0, 0.0, 1.0), each(-1.0, 0.0, 1.0))
  expect 20.0 <= corner.x <= 410.0 and 70.0 <= corner.y <= 395.0
}

test "whatever is entered, the sill is level, as the lean takes it to be" (entered: Entered) {
  shape = Shape(entered, each(false, true))
  expect shape.point(each(-1.0, 1.0), 1.0).y == shape.point(0.0, 1.0).y
}

test "each label is in line with its own tape" {
  shape = exaggerated(square)
  line = each(Line.all)
  (label, end) = (shape.label(line), shape.tape(line).1)
  gap = if line.direction is :width { label.y - end.y } else { label.x - end.x }
  expect gap.abs() < 0.01
}
