import ./angle { Angle }
import ./geometry { Point }
import ./round { Guess, Ribbon }

// A guess that the player is still making.
pub data Draft { ribbon: Ribbon = 0, grain: Angle = 90, knot: Point? = none }

pub fn Draft.finished(self) -> Guess? {
  if @ribbon == 0 { return none }
  Guess { ribbon: @ribbon, grain: @grain, knot: try @knot }
}
