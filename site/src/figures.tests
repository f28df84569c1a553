// The window in these figures is 220 wide and 230 high.
test "each tape is held where its name says" {
  expect tape_ends(:top).0.y < tape_ends(:across_middle).0.y < tape_ends(:bottom).0.y
  expect tape_ends(:left).0.x < tape_ends(:down_middle).0.x < tape_ends(:right).0.x

  (from_left, from_right) = (tape_ends(:from_left).0, tape_ends(:from_right).0)
  expect from_left.x < 110.0 < from_right.x and from_left.y < 115.0 and from_right.y < 115.0
}
