// The round that's being played, and all that the player can do to it.
import ./drawing/needles
import ./rules/angle { Angle }
import ./rules/cloth { Block }
import ./rules/handful { Fall }
import ./rules/puzzle { Puzzle }
import ./rules/round { Round }
import ./rules/survey { Survey }
import ./stopwatch

pub var round = Round(Puzzle { kind: :skein, number: 1 })
pub live survey = Survey.of(@round.readings)

pub var is_one_way = false
pub var needle_angle: Angle = 0
pub live fall: Fall = if @is_one_way { :one_way(@needle_angle) } else { :any_way }

pub live throwing = stopwatch.stopwatch(needles.throw_time)

pub fn set_one_way(is_on: Bool) { @is_one_way = is_on }
pub fn set_needle_angle(chosen: Angle) { @needle_angle = chosen }

pub fn scatter(block: Block) {
  if not @round.scatter(block, @fall) { return }
  @throwing.start()
}
