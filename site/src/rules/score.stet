// Compares a guess with the truth. A perfect guess scores 100.
import ./angle { Angle }
import ./geometry { Point, centimeter }
import ./round { Guess }
import ./thread { Thread }

pub data Truth { length: Int, grain: Angle, knot: Point } where length > 0

pub fn Truth.of(laid: Thread) -> Truth {
  claim result.length == laid.length() and result.grain == laid.grain().angle()
  claim result.knot == laid.densest_knot()

  Truth { length: laid.length(), grain: laid.grain().angle(), knot: laid.densest_knot() }
}

// An error of up to `near` earns all of a part's points, and from there they fall evenly to none at
// `far`. The errors are in percent, degrees and centimeters.
pub table Part | most: Int | near: Int | far: Int {
  length       | 50        | 2         | 27
  grain        | 25        | 5         | 45
  knot         | 25        | 2         | 12
}

claim Part.all.sum(part => part.most) == 100

pub fn Part.points(self, error: Int) -> Int {
  claim 0 <= result <= @most
  claim (result == @most) == (error <= @near)
  claim if error >= @far { result == 0 }
  claim if @near <= error <= @far {
    result * (@far - @near) <= @most * (@far - error) < (result + 1) * (@far - @near)
  }

  @most * (@far - error.clamp(@near, @far)) / (@far - @near)
}

pub proof fn closer_never_scores_less(part: Part, closer: Int, further: Int) {
  require closer <= further
  claim part.points(closer) >= part.points(further)
}

// The errors are rounded before they're scored, so the points follow from the figures on the page.
pub fn Truth.error(self, guess: Guess, part: Part) -> Int {
  // Each is the nearest whole percent, degree or centimeter, and a half is rounded up.
  claim result >= 0
  claim if part == :length {
    (2 * result - 1) * @length <= 200 * (guess.ribbon - @length).abs() < (2 * result + 1) * @length
  }

  claim if part == :grain { result == angle.between(guess.grain, @grain) }
  claim if part == :knot {
    is_within(guess.knot, @knot, 100 * result + 50)
      and (result == 0 or not is_within(guess.knot, @knot, 100 * result - 50))
  }

  match part {
    :length => nearest(100 * (guess.ribbon - @length).abs(), @length)
    :grain => angle.between(guess.grain, @grain)
    :knot => {
      (across, down) = (guess.knot.x - @knot.x, guess.knot.y - @knot.y)
      nearest((across * across + down * down).isqrt(), centimeter)
    }
  }
}

fn nearest(above: Int, below: Int) -> Int { (2 * above + below) / (2 * below) }

spec fn squared_distance(pin: Point, knot: Point) -> Int {
  (pin.x - knot.x) * (pin.x - knot.x) + (pin.y - knot.y) * (pin.y - knot.y)
}

spec fn is_within(pin: Point, knot: Point, radius: Int) -> Bool {
  squared_distance(pin, knot) < radius * radius
}

pub fn Truth.points(self, guess: Guess, part: Part) -> Int { part.points(@error(guess, part)) }

pub fn Truth.score(self, guess: Guess) -> Int {
  claim 0 <= result <= 100
  claim result == Part.all.sum(part => part.points(@error(guess, part)))
  claim (result == 100)
    == (@error(guess, :length) <= 2 and @error(guess, :grain) <= 5 and @error(guess, :knot) <= 2)
  claim if guess.ribbon == @length and guess.grain == @grain and guess.knot == @knot {
    result == 100
  }

  @points(guess, :length) + @points(guess, :grain) + @points(guess, :knot)
}

// Nobody loses points by a better guess. This measures "better" before any rounding.
pub proof fn better_guess_never_scores_less(truth: Truth, better: Guess, worse: Guess) {
  require (better.ribbon - truth.length).abs() <= (worse.ribbon - truth.length).abs()
  require angle.between(better.grain, truth.grain) <= angle.between(worse.grain, truth.grain)
  require squared_distance(better.knot, truth.knot) <= squared_distance(worse.knot, truth.knot)
  claim truth.score(better) >= truth.score(worse)
}

pub table rank(score: Int) -> Str {
  90..=100 => "Master of the needle"
  75..=89  => "A tailor's eye"
  55..=74  => "A steady hand"
  30..=54  => "An apprentice's guess"
  else     => "All in a tangle"
}

test "each part is scored by its own error" {
  truth = Truth { length: 150_000, grain: 170, knot: Point { x: 1000, y: 1000 } }
  guess = Guess { ribbon: 135_000, grain: 11, knot: Point { x: 1300, y: 1400 } }
  expect Part.all.map(part => truth.error(guess, part)) == [10, 21, 5]
  expect Part.all.map(part => truth.points(guess, part)) == [34, 15, 17]
  expect truth.score(guess) == 66
  expect truth.score(Guess { ribbon: 153_000, grain: 175, knot: truth.knot }) == 100
}

test "an error that's exactly halfway is rounded up" {
  truth = Truth { length: 200_000, grain: 0, knot: Point { x: 1000, y: 1000 } }

  // The ribbon is 2.5% long, and the pin is 6.5 cm away.
  guess = Guess { ribbon: 205_000, grain: 0, knot: Point { x: 1160, y: 1630 } }
  expect truth.error(guess, :length) == 3
  expect truth.error(guess, :knot) == 7
}

test "the errors are those that a ruler and a calculator give" (guess: Guess, other: Guess) {
  truth = Truth { length: other.ribbon + 1, grain: other.grain, knot: other.knot }
  percent = 100.0 * F64(guess.ribbon - truth.length).abs() / F64(truth.length)
  expect F64(truth.error(guess, :length)) == percent.round()
  expect F64(truth.error(guess, :knot)) == (guess.knot.distance_to(truth.knot) / 100.0).round()
}
