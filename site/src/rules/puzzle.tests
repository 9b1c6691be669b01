import ./cloth
import ./geometry { Point, meter }

fn is_clear_of_edge(point: Point) -> Bool {
  pen.hem <= point.x <= cloth.width - pen.hem and pen.hem <= point.y <= cloth.height - pen.hem
}

test "every thread is fair to play" {
  laid = Puzzle { kind: each(Kind.all), number: each(1, 2, 3, 4, 5, 777, highest_number) }.thread()
  expect laid.pieces.all(piece => is_clear_of_edge(piece.from) and is_clear_of_edge(piece.to))
  expect 7 * meter < laid.length() < 25 * meter
  expect laid.grain().strength() >= 0.27
}

test "a number always gives the same thread, and the next number another" {
  first = Puzzle { kind: :skein, number: 7 }.thread()
  expect first == Puzzle { kind: :skein, number: 7 }.thread()
  expect first != Puzzle { kind: :skein, number: 8 }.thread()
  expect first != Puzzle { kind: :thimble, number: 7 }.thread()
}

expect Kind.skein.next() == :combed and Kind.thimble.next() == :skein
