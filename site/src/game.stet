// The round that's being played, and all that the player can do to it.
import ./drawing/needles
import ./drawing/timeline
import ./rules/angle { Angle }
import ./rules/cloth { Block }
import ./rules/draft { Draft }
import ./rules/geometry { Point }
import ./rules/handful { Fall }
import ./rules/outcome { Outcome }
import ./rules/puzzle { Puzzle }
import ./rules/round { Ribbon, Round }
import ./rules/survey { Survey }
import ./stopwatch

pub var round = Round(Puzzle { kind: :skein, number: 1 })
pub live survey = Survey.of(@round.readings)
pub live outcome = Outcome.of(@round)

pub type Stage = scattering | guessing | uncovered

var wants_to_guess = false
pub var draft = Draft {}

pub live stage: Stage = if @round.guess is not none {
  :uncovered
} else if @wants_to_guess or not @round.can_scatter() {
  :guessing
} else {
  :scattering
}

pub var is_one_way = false
pub var needle_angle: Angle = 0
pub live fall: Fall = if @is_one_way { :one_way(@needle_angle) } else { :any_way }

pub live throwing = stopwatch.stopwatch(needles.throw_time)
pub live ending = stopwatch.stopwatch(timeline.ending_time)

pub fn set_one_way(is_on: Bool) { @is_one_way = is_on }
pub fn set_needle_angle(chosen: Angle) { @needle_angle = chosen }

pub fn scatter(block: Block) {
  if not @round.scatter(block, @fall) { return }
  @throwing.start()
}

pub fn start_guessing() { @wants_to_guess = true }
pub fn resume_scattering() { @wants_to_guess = false }

pub fn pull_ribbon(length: Ribbon) { @draft.ribbon = length }
pub fn set_grain(grain: Angle) { @draft.grain = grain }
pub fn pin_knot(point: Point) { @draft.knot = point }

pub fn cut() {
  guess = @draft.finished() else return
  if @round.cut(guess) { @ending.start() }
}

pub fn skip_ending() { @ending.finish() }

pub fn play_again() {
  @round = Round(Puzzle { kind: :skein, number: 1 + Random.below(puzzle.highest_number) })
  (@draft, @wants_to_guess) = (Draft {}, false)
  @throwing.finish()
  @ending.finish()
}
