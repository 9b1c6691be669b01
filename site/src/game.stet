// The round that's being played, any day that it's part of, and all that the player can do to them.
import ./best
import ./drawing/needles
import ./drawing/timeline
import ./rules/angle { Angle }
import ./rules/cloth { Block }
import ./rules/day { Day }
import ./rules/draft { Draft }
import ./rules/geometry { Point }
import ./rules/handful { Fall }
import ./rules/outcome { Outcome }
import ./rules/puzzle { Kind }
import ./rules/round { Ribbon, Round }
import ./rules/survey { Survey }
import ./sound
import ./stopwatch
import ./unfinished { Progress, Throw }

live keeper = unfinished.keeper(on.outside_change: catch_up())

// What a reload should bring back. From a cut on, that's the round which comes after it.
var progress = @keeper.reopen()

pub var round = replayed(@progress)
pub live day = @progress.day
pub live draft = @progress.draft
pub live survey = Survey.of(@round.readings)
pub live outcome = Outcome.of(@round)

pub type Stage = scattering | guessing | uncovered

pub live stage: Stage = if @round.guess is not none {
  :uncovered
} else if @progress.wants_to_guess or not @round.can_scatter() {
  :guessing
} else {
  :scattering
}

pub live is_under_way = @round.guess is none and not @round.readings.is_empty()

// From a day's first throw or cut until its sixth cut.
pub live is_mid_day =
  @day is some(today) and not today.is_finished() and (@is_under_way or not today.cuts.is_empty())

// A finished day, once the player has gone on from its last result. It shows in place of the round.
pub live card: Day? = if @stage != :uncovered and @day?.is_finished() == true { @day } else { none }

// Every cut makes its thread seen, so after this round's, what matters is whether it was the first.
var was_first_cut = false

pub live is_repeat = if @stage == :uncovered {
  not @was_first_cut
} else {
  best.has_seen(@round.puzzle)
}

pub live is_one_way = @progress.is_one_way
pub live needle_angle: Angle = @progress.needle_angle
pub live fall: Fall = if @is_one_way { :one_way(@needle_angle) } else { :any_way }

pub live throwing = stopwatch.stopwatch(needles.throw_time)
pub live ending = stopwatch.stopwatch(timeline.ending_time)

pub fn set_one_way(is_on: Bool) { @progress.is_one_way = is_on }
pub fn set_needle_angle(chosen: Angle) { @progress.needle_angle = chosen }

pub fn scatter(block: Block) {
  if not @round.scatter(block, @fall) { return }
  @progress.throws.push(Throw { block, fall: @fall })
  @keeper.note_throw(@progress)
  @throwing.start()
  sound.play_handful(@round.last_handful())
}

pub fn start_guessing() { @progress.wants_to_guess = true }
pub fn resume_scattering() { @progress.wants_to_guess = false }

pub fn pull_ribbon(length: Ribbon) { redraft(Draft { ..@draft, ribbon: length }) }
pub fn set_grain(grain: Angle) { redraft(Draft { ..@draft, grain }) }
pub fn pin_knot(point: Point) { redraft(Draft { ..@draft, knot: point }) }

// A finger can still be on the picture after the cut, and mustn't guess at the next round.
fn redraft(next: Draft) {
  if @stage != :uncovered { @progress.draft = next }
}

pub fn cut() {
  guess = @draft.finished() else return
  if not @round.cut(guess) { return }
  @ending.start()
  sound.play_snip()
  if @outcome is some(outcome) {
    today = record(@round, outcome.score())
    @progress = @keeper.go_past_cut(@progress, today)
  }
}

// Gives the day, if there is one, with this cut in it.
fn record(played: Round, points: Int) -> Day? {
  var today = @day else {
    @was_first_cut = best.record(played.puzzle, points)
    return none
  }

  best.note_seen(edit today)
  was_first = best.record(played.puzzle, points)
  if not today.record(played, was_first) { panic("this isn't the day's round") }
  if today.is_finished() { best.record_day(today) }
  @was_first_cut = was_first
  today
}

pub fn skip_ending() { @ending.finish() }

pub fn start(kind: Kind) { lay(@keeper.leave_for_thread(@progress, kind)) }
pub fn start_day() { lay(@keeper.leave_for_day(@progress)) }

// Goes on from one of a day's results, to where a reload would.
pub fn move_on() {
  if @stage == :uncovered and @day is not none { lay(@progress) }
}

fn catch_up() {
  if @keeper.reopen_if_stale(@progress) is some(kept) { lay(kept) }
}

fn lay(take next: Progress) {
  @round = replayed(next)
  @progress = next
  @throwing.finish()
  @ending.finish()
}

task keep_progress {
  restart on @progress

  @keeper.keep(@progress)
}

// Saved text can be edited, and a round refuses any throws beyond its handfuls.
fn replayed(kept: Progress) -> Round {
  var played = Round(kept.puzzle, at_most: kept.day?.allowance())
  for Throw { block, fall } in kept.throws { _ = played.scatter(block, fall) }
  played
}
