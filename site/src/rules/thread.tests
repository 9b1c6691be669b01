import ./geometry { Coordinate }

fn thread_through(points: [(Coordinate, Coordinate)]) -> Thread {
  Thread.through(points.map(((x, y)) => Point { x, y }))
}

// Three upright strands, 20 cm long and 2 cm apart.
const zigzag =
  thread_through([(1000, 500), (1000, 2500), (1200, 2500), (1200, 500), (1400, 500), (1400, 2500)])

test "a needle counts every strand that it lies across, and none that it lies along" {
  middle = Point { x: 1150, y: 1500 }
  expect zigzag.crossings(Needle { middle, angle: 0 }) == 3
  expect zigzag.crossings(Needle { middle, angle: 45 }) == 2
  expect zigzag.crossings(Needle { middle, angle: 90 }) == 0
  expect zigzag.crossing_places(Needle { middle: Point { x: 1300, y: 1500 }, angle: 0 })[0] == 0.0
}

test "length and grain are measured over the whole thread" {
  expect zigzag.length() == 6400
  expect zigzag.grain().angle() == 90
  expect zigzag.grain().strength().is_near(5600.0 / 6400.0, 0.001)
  expect thread_through([(0, 1000), (1000, 0)]).grain().angle() == 45
}

test "the densest knot is where the thread gathers" {
  var points = List.filled_by(60, i => Point { x: 500 + 50 * i, y: 500 })
  for i in 0..200 {
    turn = F64(i) / 5.0
    points.push(Point {
      x: 5000 + (350.0 * turn.cos()).to_int_clamped(),
      y: 3000 + (350.0 * turn.sin()).to_int_clamped(),
    })
  }

  expect Thread.through(points).densest_knot() == Point { x: 5000, y: 3000 }
}

// A closed loop leaves any region as often as it enters it. So a needle that reaches right across
// the loop must count an even number. The points are few and close, so that many are on the needle.
type Near = Int where -3 <= it <= 3

test "a needle across a closed loop counts an even number" (corners: List<(Near, Near)>) {
  var points = corners.map(((x, y)) => Point { x: 2000 + 10 * x, y: 2000 + 10 * y })
  if points.first() is some(first) { points.push(first) }
  needle = Needle { middle: Point { x: 2000, y: 2000 }, angle: each(0, 45, 90, 135) }
  loop_of_thread = Thread.through(points)
  expect loop_of_thread.crossings(needle) % 2 == 0
  expect loop_of_thread.crossing_places(needle).size == loop_of_thread.crossings(needle)
}
