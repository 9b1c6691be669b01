// The round that's half played, and the days that have been begun, which this tab keeps through a
// reload.
import json { Json }
import storage
import ./game
import ./rules/angle { Angle }
import ./rules/cloth { Block }
import ./rules/day { Day }
import ./rules/draft { Draft }
import ./rules/handful { Fall }
import ./rules/puzzle { Number, Puzzle }

pub data Throw { block: Block, fall: Fall }
pub Throw is Json

// This has only what the player chose. The same throws give the same needles, so no count is kept,
// and nothing of the thread. `day` is the one that the round is part of.
pub data Progress {
  puzzle: Puzzle,
  throws: List<Throw> = [],
  draft: Draft = Draft {},
  wants_to_guess: Bool = false,
  is_one_way: Bool = false,
  needle_angle: Angle = 0,
  day: Day? = none,
} where day is none or day?.thread() == puzzle

pub Progress is Json

live saved =
  storage.slot<Progress?>("unfinished-round", none, area: :tab, on.outside_change: catch_up())

// What was kept, unless the page's address names another puzzle.
pub fn progress(linked: Puzzle?) -> Progress? {
  kept = try @saved.value
  if linked is none or linked == kept.puzzle { kept } else { none }
}

// Every day is kept until it's left, or else opening another link would refill its pincushion.
// `latest` is the one that was last on the page, unless the player has since chosen a thread.
data Days is Json { all: List<Progress> = [], latest: Number? = none }

live saved_days =
  storage.slot("unfinished-days", Days {}, area: :tab, on.outside_change: catch_up())

// Each slot hears of its change by itself, and the game has to go by both.
fn catch_up() {
  @saved.read_again()
  @saved_days.read_again()
  game.catch_up()
}

// A day as it was kept, or else at its start.
pub fn day_progress(number: Number) -> Progress {
  for kept in @saved_days.value.all {
    if kept.day?.number == number { return kept }
  }

  Progress { puzzle: Day(number).thread(), day: Day(number) }
}

pub fn latest_day() -> Number? { @saved_days.value.latest }

pub fn keep(take latest: Progress) {
  number = latest.day?.number else return @saved.set(latest)
  @saved_days.change(days => {
    days.all.retain(it => it.day?.number != number)
    days.all.push(latest)
    days.latest = number
  })
}

pub fn forget_round() {
  if @saved.value is not none { @saved.set(none) }
}

// The player has chosen something else in place of this day, or of a single round.
pub fn leave(number: Number?) {
  forget_round()
  if number is none and latest_day() is none { return }
  @saved_days.change(days => {
    days.all.retain(it => it.day?.number != number)
    days.latest = none
  })
}
