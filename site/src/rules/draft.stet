import json { Json }
import ./angle { Angle }
import ./geometry { Point }
import ./round { Guess, Ribbon }

// A guess that the player is still making.
pub data Draft is Json { ribbon: Ribbon = 0, grain: Angle = 90, knot: Point? = none }

pub fn Draft.finished(self) -> Guess? {
  claim (result is none) == (@ribbon == 0 or @knot is none)
  claim if result is some(guess) {
    guess.ribbon == @ribbon and guess.grain == @grain and guess.knot == @knot
  }

  if @ribbon == 0 { return none }
  Guess { ribbon: @ribbon, grain: @grain, knot: try @knot }
}
