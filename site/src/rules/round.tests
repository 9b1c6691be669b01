import ./helpers { block }

const some_guess = Guess { ribbon: 12 * meter, grain: 40, knot: Point { x: 100, y: 100 } }

test "a round runs out of handfuls" {
  var round = Round(Puzzle { kind: :thimble, number: 3 })
  expect List.filled_by(4, _ => round.scatter(block("A1", "F4"), :any_way))
    == [true, true, true, false]
  expect round.readings.size == 36
  expect round.readings.any(reading => reading.crossings > 0)
}

test "the thread stays covered until the ribbon is cut, and after that nothing changes" {
  chosen = Puzzle { kind: :skein, number: 3 }
  var round = Round(chosen)
  expect round.uncovered() is none
  expect round.cut(some_guess)
  expect round.uncovered() == chosen.thread()
  expect not round.scatter(block("A1", "A1"), :any_way)
  expect not round.cut(Guess { ..some_guess, ribbon: 0 })
  expect round.guess == some_guess
}

test "a round with fewer handfuls gets the same needles, and never more than its kind allows" {
  (chosen, most) = (Puzzle { kind: :thimble, number: 3 }, each(0..=4))
  var alone = Round(chosen), rationed = Round(chosen, at_most: most)
  for _ in 0..most { _ = alone.scatter(block("A1", "F4"), :any_way) }
  for _ in 0..5 { _ = rationed.scatter(block("A1", "F4"), :any_way) }
  expect rationed.readings == alone.readings and rationed.readings.size == [0, 12, 24, 36, 36][most]
}
