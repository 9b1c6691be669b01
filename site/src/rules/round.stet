// One round of the game: a hidden thread, the needles on it, and at last the player's guess.
import ./angle { Angle }
import ./cloth { Block }
import ./evenness { is_even }
import ./geometry { Point, meter }
import ./handful { Fall }
import ./needle { Reading }
import ./puzzle { Puzzle }
import ./thread { Thread }

pub const tape_length = 25 * meter
pub const ribbon_step = meter / 10
pub type Ribbon = Int where 0 <= it <= tape_length

pub data Guess { ribbon: Ribbon, grain: Angle, knot: Point }

// The thread is private, and `uncovered` is the only way to get it from a round. package.stet keeps
// any new function here from the rest of the page. `handfuls` is how many it began with.
pub type Round {
  pub readonly puzzle: Puzzle,
  pub readonly readings: List<Reading>,
  pub readonly handfuls: Int,
  pub readonly handfuls_left: Int,
  pub readonly guess: Guess?,
  thread: Thread,
}
  // The thread is the puzzle's own, from start to finish.
  claim @thread == @puzzle.thread()
  // Every needle reports the exact number of times that the thread crosses it.
  claim every reading in @readings { reading.crossings == @thread.crossings(reading.needle) }
  // Every needle is either on the cloth or still to be thrown.
  claim @handfuls_left >= 0 and @handfuls <= @puzzle.kind.handfuls
  claim @readings.size + @handfuls_left * handful.size == @handfuls * handful.size

// A round has all the handfuls that its kind allows, unless a day has fewer to spare.
pub fn Round.new(puzzle: Puzzle, at_most: Size? = none) -> Round {
  spec allowed = if at_most is some(most) {
    min(most, puzzle.kind.handfuls)
  } else {
    puzzle.kind.handfuls
  }

  // This is about the whole round, so that no other field can be filled from the thread.
  claim identical(result, Round {
    puzzle,
    readings: [],
    handfuls: allowed,
    handfuls_left: allowed,
    guess: none,
    thread: puzzle.thread(),
  })

  claim is_even(result.readings)

  handfuls = min(puzzle.kind.handfuls, at_most else puzzle.kind.handfuls)
  Round {
    puzzle,
    readings: [],
    handfuls,
    handfuls_left: handfuls,
    guess: none,
    thread: puzzle.thread(),
  }
}

pub fn Round.can_scatter(self) -> Bool {
  claim result == (@readings.size < 12 * @handfuls and @guess is none)

  @handfuls_left > 0 and @guess is none
}

pub fn Round.last_handful(self) -> [Reading] {
  claim result.size == min(@readings.size, 12)
    and result == @readings[@readings.size - result.size..]

  @readings[max(@readings.size - handful.size, 0)..]
}

pub fn Round.scatter(edit self, block: Block, fall: Fall) -> Bool {
  claim result == (old @handfuls_left > 0 and old @guess is none)
  claim if not result { identical(self, old self) }
  claim if result { @handfuls_left == old @handfuls_left - 1 }
  claim @readings[..old @readings.size] == old @readings
  claim every i in old @readings.size..@readings.size { block.has(@readings[i].needle.patch()) }
  claim if fall is :one_way(chosen) {
    every i in old @readings.size..@readings.size { @readings[i].needle.angle == chosen }
  }

  claim every i in old @readings.size..@readings.size {
    @readings[i].needle.is_aimed == (fall != :any_way)
  }

  claim if result { @readings.size == old @readings.size + 12 }
  claim if result { @last_handful() == @readings[old @readings.size..] }
  claim if block.is_all_over() and is_even(old @readings) { is_even(@readings) }
  claim identical(self, Round { ..old self, readings: @readings, handfuls_left: @handfuls_left })

  if not @can_scatter() { return false }
  needles = handful.scatter(block, fall, @readings, @puzzle.luck())
  landed = needles.map(needle => Reading { needle, crossings: @thread.crossings(needle) })
  @readings.extend(landed)
  @handfuls_left -= 1
  true
}

// A ribbon can only be cut once.
pub fn Round.cut(edit self, guess: Guess) -> Bool {
  claim result == (old @guess is none)
  claim if result {
    identical(self, Round { ..old self, guess: some(guess) })
  } else {
    identical(self, old self)
  }

  if @guess is not none { return false }
  @guess = guess
  true
}

pub fn Round.uncovered(self) -> Thread? {
  claim (result is none) == (@guess is none)

  // What's uncovered is the puzzle's thread, and the one that every needle counted.
  claim if result is some(laid) {
    laid == @puzzle.thread()
      and every reading in @readings { reading.crossings == laid.crossings(reading.needle) }
  }

  if @guess is none { none } else { @thread }
}
