fn segment(x1: Coordinate, y1: Coordinate, x2: Coordinate, y2: Coordinate) -> Segment {
  Segment { from: Point { x: x1, y: y1 }, to: Point { x: x2, y: y2 } }
}

const level = segment(0, 0, 600, 0)

test "a piece crosses a needle only between its ends" {
  expect crosses(segment(150, -5, 150, 5), level)
  expect crosses(segment(600, -5, 600, 5), level)
  expect not crosses(segment(601, -5, 601, 5), level)
  expect not crosses(segment(-1, -5, -1, 5), level)
  expect not crosses(segment(150, 1, 150, 50), level)
}

test "a piece that lies along a needle doesn't cross it" {
  expect not crosses(segment(100, 0, 200, 0), level)
}

test "a thread with a joint exactly on the needle crosses it once" {
  expect [segment(90, -9, 100, 0), segment(100, 0, 120, 7)].count(it => crosses(it, level)) == 1
}

expect crossing_place(segment(100, -10, 200, 10), level) == 0.25
expect segment(0, 0, 30, -40).length() == 50.0
