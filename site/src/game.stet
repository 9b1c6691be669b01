// The round that's being played, any day that it's part of, and all that the player can do to them.
import ./best
import ./drawing/needles
import ./drawing/timeline
import ./link
import ./rules/angle { Angle }
import ./rules/cloth { Block }
import ./rules/day { Day }
import ./rules/draft { Draft }
import ./rules/geometry { Point }
import ./rules/handful { Fall }
import ./rules/outcome { Outcome }
import ./rules/puzzle { Kind, Number, Puzzle }
import ./rules/round { Ribbon, Round }
import ./rules/survey { Survey }
import ./sound
import ./stopwatch
import ./unfinished { Progress, Throw }

var opening = progress_at_opening()

pub var round = replayed(@opening)
var throws = @opening.throws
pub var day = @opening.day
pub live survey = Survey.of(@round.readings)
pub live outcome = Outcome.of(@round)

pub type Stage = scattering | guessing | uncovered

var wants_to_guess = @opening.wants_to_guess
pub var draft = @opening.draft

pub live stage: Stage = if @round.guess is not none {
  :uncovered
} else if @wants_to_guess or not @round.can_scatter() {
  :guessing
} else {
  :scattering
}

pub live is_under_way = @round.guess is none and not @round.readings.is_empty()

// From a day's first throw or cut until its sixth cut.
pub live is_mid_day =
  @day is some(today) and not today.is_finished() and (@is_under_way or not today.cuts.is_empty())

// A finished day, once the player has gone on from its last result. It shows in place of the round.
pub live card: Day? = if @stage != :uncovered and @day?.is_finished() == true { @day } else { none }

// Every cut makes its thread seen, so after this round's, what matters is whether it was the first.
var was_first_cut = false

pub live is_repeat = if @stage == :uncovered {
  not @was_first_cut
} else {
  best.has_seen(@round.puzzle)
}

pub var is_one_way = @opening.is_one_way
pub var needle_angle: Angle = @opening.needle_angle
pub live fall: Fall = if @is_one_way { :one_way(@needle_angle) } else { :any_way }

pub live throwing = stopwatch.stopwatch(needles.throw_time)
pub live ending = stopwatch.stopwatch(timeline.ending_time)

pub fn set_one_way(is_on: Bool) { @is_one_way = is_on }
pub fn set_needle_angle(chosen: Angle) { @needle_angle = chosen }

pub fn scatter(block: Block) {
  if not @round.scatter(block, @fall) { return }
  @throws.push(Throw { block, fall: @fall })
  if @day is not none { unfinished.forget_round() }
  @throwing.start()
  sound.play_handful(@round.last_handful())
}

pub fn start_guessing() { @wants_to_guess = true }
pub fn resume_scattering() { @wants_to_guess = false }

pub fn pull_ribbon(length: Ribbon) { @draft.ribbon = length }
pub fn set_grain(grain: Angle) { @draft.grain = grain }
pub fn pin_knot(point: Point) { @draft.knot = point }

pub fn cut() {
  guess = @draft.finished() else return
  if not @round.cut(guess) { return }
  unfinished.forget_round()
  @ending.start()
  sound.play_snip()
  if @outcome is some(outcome) { record(@round, outcome.score()) }
}

fn record(played: Round, points: Int) {
  var today = @day else {
    @was_first_cut = best.record(played.puzzle, points)
    return
  }

  best.note_seen(edit today)
  was_first = best.record(played.puzzle, points)
  if not today.record(played, was_first) { panic("this isn't the day's round") }
  if today.is_finished() { best.record_day(today) }
  (@day, @was_first_cut) = (today, was_first)
}

pub fn skip_ending() { @ending.finish() }

fn fresh_number() -> Number { 1 + Random.below(puzzle.highest_number) }

fn fresh_puzzle(kind: Kind) -> Puzzle { Puzzle { kind, number: fresh_number() } }

pub fn start(kind: Kind) {
  link.forget()
  unfinished.leave(@day?.number)
  lay(Progress { puzzle: fresh_puzzle(kind) })
}

pub fn start_day() {
  number = fresh_number()
  link.show_day(number)
  unfinished.leave(@day?.number)
  lay(unfinished.day_progress(number))
}

// Goes on from one of a day's results, to where a reload would.
pub fn move_on() {
  if @stage == :uncovered and @day is not none { lay(@progress) }
}

// Back can wake a page just as it was left, though its tab has since been played in by another
// link. It then shows what a reload would, or else its next move would be saved over that play.
pub fn catch_up() {
  if @day is some(today) and link.linked_day() is none { link.show_day(today.number) }
  has_round_at_stake = @is_under_way or unfinished.progress(@round.puzzle) is not none
  if @day is none and not has_round_at_stake { return }

  kept = progress_at_opening()
  if kept == @progress { return }
  (@is_one_way, @needle_angle) = (kept.is_one_way, kept.needle_angle)
  lay(kept)
}

// The needles go on falling the way that was last chosen.
fn lay(take next: Progress) {
  (@round, @day) = (replayed(next), next.day)
  (@throws, @draft, @wants_to_guess) = (next.throws, next.draft, next.wants_to_guess)
  @throwing.finish()
  @ending.finish()
}

// What a reload should bring back. Once a day's thread is cut, that's its next one.
live progress = {
  settings = Progress {
    puzzle: @day?.thread() else @round.puzzle,
    day: @day,
    is_one_way: @is_one_way,
    needle_angle: @needle_angle,
  }

  if @stage == :uncovered {
    settings
  } else {
    Progress { ..settings, throws: @throws, draft: @draft, wants_to_guess: @wants_to_guess }
  }
}

task keep_progress {
  run while @is_under_way or @day is not none
  restart on @progress

  unfinished.keep(@progress)
}

fn progress_at_opening() -> Progress {
  if link.linked_day() is some(number) { return unfinished.day_progress(number) }
  linked = link.linked_puzzle()
  if unfinished.progress(linked) is some(kept) { return kept }
  if linked is none and unfinished.latest_day() is some(number) {
    return unfinished.day_progress(number)
  }

  Progress { puzzle: linked else fresh_puzzle(:skein) }
}

// Saved text can be edited, and a round refuses any throws beyond its handfuls.
fn replayed(kept: Progress) -> Round {
  var played = Round(kept.puzzle, at_most: kept.day?.allowance())
  for Throw { block, fall } in kept.throws { _ = played.scatter(block, fall) }
  played
}
