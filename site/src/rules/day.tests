import ./cloth
import ./geometry { Point, meter }
import ./round { Guess }

const some_guess = Guess { ribbon: 12 * meter, grain: 40, knot: Point { x: 100, y: 100 } }

// The day's next round, cut after trying this many throws.
fn played(today: Day, throws: Int) -> Round {
  var round = Round(today.thread(), at_most: today.allowance())
  for _ in 0..throws { _ = round.scatter(cloth.whole, :any_way) }
  _ = round.cut(some_guess)
  round
}

type Throws = Int where 0 <= it <= 13

test "a day goes as it would with a heap of 30 handfuls" (number: Number, wishes: [Throws; 6]) {
  set_time_limit(2m)
  var today = Day(number), heap = 30, total = 0
  for i, most in [12, 12, 10, 10, 10, 3] {
    taken = min(wishes[i], min(most, heap))
    heap -= taken
    round = played(today, wishes[i])
    expect round.puzzle == Puzzle { kind: Kind.all[i], number }
    expect round.readings.size == 12 * taken and today.handfuls_left(round) == heap
    expect not today.is_finished() and today.record(round, true)
    total += Outcome.of(round)?.score() else panic("it wasn't cut")
    expect today.cuts[i].handfuls == taken and today.unspent() == heap and today.total() == total
  }

  expect today.is_finished() and not today.record(played(today, 1), true)
}

test "a day takes only its next thread, cut, with no more handfuls than it could spare" {
  var today = Day(2)
  first = played(today, 12)
  expect not today.record(Round(today.thread()), true)
  expect not today.record(played(Day(3), 12), true)
  expect today.record(first, true) and not today.record(first, true)
  expect today.record(played(today, 12), true)

  var greedy = Round(today.thread())
  _ = greedy.cut(some_guess)
  expect not today.record(greedy, true) and today.unspent() == 6
}

test "a saved day that breaks the rules can't be read" {
  (handfuls_taken, is_fair) = each(
    ([12, 12, 6, 0, 0, 0], true),
    ([12, 12, 7, 0, 0, 0], false),
    ([0, 0, 0, 0, 0, 4], false),
    ([0, 0, 0, 0, 0, -1], false),
  )
  cuts = handfuls_taken.map(it => `{"points":50,"was_first":true,"handfuls":` + "{it}}")
  saved = `{"number":2,"cuts":[` + cuts.join(",") + "]}"
  expect (json.try_decode<Day>(saved) is not none) == is_fair
}
