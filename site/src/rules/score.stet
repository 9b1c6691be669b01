// Compares a guess with the truth. A perfect guess scores 100.
import ./angle { Angle }
import ./geometry { Point, centimeter }
import ./round { Guess }
import ./thread { Thread }

pub data Truth { length: Int, grain: Angle, knot: Point }

pub fn Truth.of(laid: Thread) -> Truth {
  Truth { length: laid.length(), grain: laid.grain().angle(), knot: laid.densest_knot() }
}

// An error of up to `near` earns all of a part's points, and from there they fall evenly to none at
// `far`. The errors are in percent, degrees and centimeters.
pub table Part | most: Int | near: Int | far: Int {
  length       | 50        | 2         | 27
  grain        | 25        | 5         | 45
  knot         | 25        | 2         | 12
}

claim Part.all.sum(part => part.most) == 100

pub fn Part.points(self, error: Int) -> Int {
  claim 0 <= result <= @most
  claim (result == @most) == (error <= @near)
  claim if error >= @far { result == 0 }

  @most * (@far - error.clamp(@near, @far)) / (@far - @near)
}

pub proof fn closer_never_scores_less(part: Part, closer: Int, further: Int) {
  require closer <= further
  claim part.points(closer) >= part.points(further)
}

// The errors are rounded before they're scored, so the points follow from the figures on the page.
pub fn Truth.error(self, guess: Guess, part: Part) -> Int {
  match part {
    :length => whole(100.0 * F64((guess.ribbon - @length).abs()) / F64(@length))
    :grain => angle.between(guess.grain, @grain)
    :knot => whole(guess.knot.distance_to(@knot) / F64(centimeter))
  }
}

fn whole(number: F64) -> Int { number.round().to_int_clamped() }

pub fn Truth.points(self, guess: Guess, part: Part) -> Int { part.points(@error(guess, part)) }

pub fn Truth.score(self, guess: Guess) -> Int {
  claim 0 <= result <= 100

  @points(guess, :length) + @points(guess, :grain) + @points(guess, :knot)
}

pub table rank(score: Int) -> Str {
  90..=100 => "Master of the needle"
  75..=89  => "A tailor's eye"
  55..=74  => "A steady hand"
  30..=54  => "An apprentice's guess"
  else     => "All in a tangle"
}

test "each part is scored by its own error" {
  truth = Truth { length: 150_000, grain: 170, knot: Point { x: 1000, y: 1000 } }
  guess = Guess { ribbon: 135_000, grain: 11, knot: Point { x: 1300, y: 1400 } }
  expect Part.all.map(part => truth.error(guess, part)) == [10, 21, 5]
  expect Part.all.map(part => truth.points(guess, part)) == [34, 15, 17]
  expect truth.score(guess) == 66
  expect truth.score(Guess { ribbon: 153_000, grain: 175, knot: truth.knot }) == 100
}
