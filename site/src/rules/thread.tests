import ./geometry { Coordinate }
import ./puzzle { Kind, Puzzle }

fn thread_through(points: [(Coordinate, Coordinate)]) -> Thread {
  Thread.through(points.map(((x, y)) => Point { x, y }))
}

// Three upright strands, 20 cm long and 2 cm apart.
const zigzag =
  thread_through([(1000, 500), (1000, 2500), (1200, 2500), (1200, 500), (1400, 500), (1400, 2500)])

test "a needle counts every strand that it lies across, and none that it lies along" {
  middle = Point { x: 1150, y: 1500 }
  expect zigzag.crossings(Needle { middle, angle: 0 }) == 3
  expect zigzag.crossings(Needle { middle, angle: 45 }) == 2
  expect zigzag.crossings(Needle { middle, angle: 90 }) == 0
  expect zigzag.crossing_places(Needle { middle: Point { x: 1300, y: 1500 }, angle: 0 })[0] == 0.0
}

test "length and grain are measured over the whole thread" {
  expect zigzag.length() == 6400
  expect zigzag.grain().angle() == 90
  expect zigzag.grain().strength().is_near(5600.0 / 6400.0, 0.001)
  expect thread_through([(0, 1000), (1000, 0)]).grain().angle() == 45
}

test "the densest knot is where the thread gathers" {
  var points = List.filled_by(60, i => Point { x: 500 + 50 * i, y: 500 })
  for i in 0..200 {
    turn = F64(i) / 5.0
    points.push(Point {
      x: 5000 + (350.0 * turn.cos()).to_int_clamped(),
      y: 3000 + (350.0 * turn.sin()).to_int_clamped(),
    })
  }

  expect Thread.through(points).densest_knot() == Point { x: 5000, y: 3000 }
}

// A closed loop leaves any region as often as it enters it. So a needle that reaches right across
// the loop must count an even number. The points are few and close, so that many are on the needle.
type Near = Int where -3 <= it <= 3

test "a needle across a closed loop counts an even number" (corners: List<(Near, Near)>) {
  var points = corners.map(((x, y)) => Point { x: 2000 + 10 * x, y: 2000 + 10 * y })
  if points.first() is some(first) { points.push(first) }
  needle = Needle { middle: Point { x: 2000, y: 2000 }, angle: each(0, 45, 90, 135) }
  loop_of_thread = Thread.through(points)
  expect loop_of_thread.crossings(needle) % 2 == 0
  expect loop_of_thread.crossing_places(needle).size == loop_of_thread.crossings(needle)
}

// The rest compare the true answers of real threads with slow, plain ways to find them.

fn run_and_rise(piece: Segment) -> (F64, F64) {
  (F64(piece.to.x - piece.from.x), F64(piece.from.y - piece.to.y))
}

fn plain_length(piece: Segment) -> F64 {
  (run, rise) = run_and_rise(piece)
  (run * run + rise * rise).sqrt()
}

test "each patch holds the pieces that start in it, and together they hold the whole thread" {
  laid = Puzzle { kind: each(Kind.all), number: 5 }.thread()
  var held = List.filled(24, 0.0)
  for piece in laid.pieces {
    column = [1400, 2500, 3500, 4800, 5900].count(seam => seam <= piece.from.x)
    row = [1300, 2300, 3500].count(seam => seam <= piece.from.y)
    held[6 * row + column] += plain_length(piece)
  }

  expect cloth.patches.map(patch => F64(laid.length_in(patch))) == held.map(it => it.round())
  expect F64(laid.length()) == math.sum_of(held, it => it).round()
}

test "the grain is the direction that the thread follows most closely" {
  laid = Puzzle { kind: each(Kind.all), number: 5 }.thread()
  closeness = List.filled_by(180, degrees => {
    (across, up) = (F64(degrees).to_radians().cos(), F64(degrees).to_radians().sin())
    math.sum_of(laid.pieces, piece => {
      (run, rise) = run_and_rise(piece)
      (run * across + rise * up).powi(2) / plain_length(piece)
    })
  })

  expect closeness[laid.grain().angle()] == closeness.max()
}

fn held_around(laid: Thread, x: Int, y: Int) -> F64 {
  var held = 0.0
  for piece in laid.pieces {
    (across, down) = (piece.from.x - x, piece.from.y - y)
    if across * across + down * down <= 400 * 400 { held += plain_length(piece) }
  }

  held
}

test "no circle 8 cm across, on any centimeter of the cloth, holds more than the densest knot" {
  set_time_limit(2m)
  laid = Puzzle { kind: each(Kind.all), number: 5 }.thread()
  knot = laid.densest_knot()
  circles = List.filled_by(72 * 48, i => held_around(laid, i % 72 * 100, i / 72 * 100))
  expect held_around(laid, knot.x, knot.y) == circles.max()
}
