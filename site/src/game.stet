// The round that's being played, and all that the player can do to it.
import ./best
import ./drawing/needles
import ./drawing/timeline
import ./link
import ./rules/angle { Angle }
import ./rules/cloth { Block }
import ./rules/draft { Draft }
import ./rules/geometry { Point }
import ./rules/handful { Fall }
import ./rules/outcome { Outcome }
import ./rules/puzzle { Kind, Puzzle }
import ./rules/round { Ribbon, Round }
import ./rules/survey { Survey }
import ./sound
import ./stopwatch

pub var round = Round(link.linked_puzzle() else fresh_puzzle(:skein))
pub live survey = Survey.of(@round.readings)
pub live outcome = Outcome.of(@round)

pub type Stage = scattering | guessing | uncovered

var wants_to_guess = false
pub var draft = Draft {}

pub live stage: Stage = if @round.guess is not none {
  :uncovered
} else if @wants_to_guess or not @round.can_scatter() {
  :guessing
} else {
  :scattering
}

pub live is_under_way = @round.guess is none and not @round.readings.is_empty()

pub var is_one_way = false
pub var needle_angle: Angle = 0
pub live fall: Fall = if @is_one_way { :one_way(@needle_angle) } else { :any_way }

pub live throwing = stopwatch.stopwatch(needles.throw_time)
pub live ending = stopwatch.stopwatch(timeline.ending_time)

pub fn set_one_way(is_on: Bool) { @is_one_way = is_on }
pub fn set_needle_angle(chosen: Angle) { @needle_angle = chosen }

pub fn scatter(block: Block) {
  if not @round.scatter(block, @fall) { return }
  @throwing.start()
  sound.play_handful(@round.last_handful())
}

pub fn start_guessing() { @wants_to_guess = true }
pub fn resume_scattering() { @wants_to_guess = false }

pub fn pull_ribbon(length: Ribbon) { @draft.ribbon = length }
pub fn set_grain(grain: Angle) { @draft.grain = grain }
pub fn pin_knot(point: Point) { @draft.knot = point }

pub fn cut() {
  guess = @draft.finished() else return
  if not @round.cut(guess) { return }
  @ending.start()
  sound.play_snip()
  if @outcome is some(outcome) { best.record(@round.puzzle.kind, outcome.score()) }
}

pub fn skip_ending() { @ending.finish() }

fn fresh_puzzle(kind: Kind) -> Puzzle {
  Puzzle { kind, number: 1 + Random.below(puzzle.highest_number) }
}

pub fn start(kind: Kind) {
  link.forget()
  @round = Round(fresh_puzzle(kind))
  (@draft, @wants_to_guess) = (Draft {}, false)
  @throwing.finish()
  @ending.finish()
}
