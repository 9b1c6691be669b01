// What a tab keeps, forgets and reopens. It keeps one single round and any number of days, through
// reloads, links and Back. game.stet says what the player has done, and shows what it's given.
import json { Json }
import storage
import ./link
import ./rules/angle { Angle }
import ./rules/cloth { Block }
import ./rules/day { Day }
import ./rules/draft { Draft }
import ./rules/handful { Fall }
import ./rules/puzzle { Kind, Number, Puzzle }

pub data Throw { block: Block, fall: Fall }
pub Throw is Json

// This has only what the player chose. The same throws give the same needles, so no count is kept,
// and nothing of the thread. `day` is the one that the round is part of.
pub data Progress {
  puzzle: Puzzle,
  throws: List<Throw> = [],
  draft: Draft = Draft {},
  wants_to_guess: Bool = false,
  is_one_way: Bool = false,
  needle_angle: Angle = 0,
  day: Day? = none,
} where day is none or day?.thread() == puzzle

pub Progress is Json

fn Progress.of_day(today: Day) -> Progress { Progress { puzzle: today.thread(), day: today } }

// From one thread to the next, the needles go on falling the way that was last chosen.
fn Progress.aimed_like(self, last: Progress) -> Progress {
  Progress { ..self, is_one_way: last.is_one_way, needle_angle: last.needle_angle }
}

// A day is kept from its start, and a single round from its first needle until its cut.
fn Progress.is_worth_keeping(self) -> Bool { @day is not none or not @throws.is_empty() }

// Every day is kept until it's left, or else opening another link would refill its pincushion.
// `latest` is the one that was last on the page, unless the player has since chosen a thread.
data Days is Json { all: List<Progress> = [], latest: Number? = none }

// `on.outside_change` is sent when another page has played in this tab, as a page that Back wakes
// may find.
pub helper keeper(on.outside_change) {
  live single =
    storage.slot<Progress?>("unfinished-round", none, area: :tab, on.outside_change: hear())

  live days = storage.slot("unfinished-days", Days {}, area: :tab, on.outside_change: hear())

  // Each slot hears of its change by itself, and the game has to go by both.
  fn hear() {
    @single.read_again()
    @days.read_again()
    on.outside_change()
  }

  // What the page's address opens. With no link, that's the single round, or else the latest day.
  pub fn reopen() -> Progress {
    if link.linked_day() is some(number) { return kept_or_new_day(number) }
    linked = link.linked_puzzle()
    if @single.value is some(kept) and (linked is none or linked == kept.puzzle) { return kept }
    if linked is none and @days.value.latest is some(number) { return kept_or_new_day(number) }
    Progress { puzzle: linked else Puzzle { kind: :skein, number: fresh_number() } }
  }

  // Back can wake a page just as it was left, though its tab has since been played in by another
  // link. It then shows what a reload would, or else its next move would be saved over that play.
  // This is none if the page can stay as it is.
  pub fn reopen_if_stale(shown: Progress) -> Progress? {
    // With no link, a reload would go to whichever day is the latest now.
    if shown.day is some(today) and link.linked_day() is none { link.show_day(today.number) }

    has_play_at_stake = shown.is_worth_keeping() or @single.value?.puzzle == shown.puzzle
    if not has_play_at_stake { return none }
    kept = reopen()
    if kept == shown { none } else { kept }
  }

  pub fn keep(take latest: Progress) {
    if not latest.is_worth_keeping() { return }
    number = latest.day?.number else return @single.set(latest)
    @days.change(days => {
      days.all.retain(it => it.day?.number != number)
      days.all.push(latest)
      days.latest = number
    })
  }

  // A throw at any other thread ends the single round, though just looking at one doesn't. Another
  // single round is kept in its place. A day isn't, so the round has to be forgotten, or an address
  // with no link would still open it and not the day.
  pub fn note_throw(thrown: Progress) {
    if thrown.day is not none { forget_single() }
  }

  // A cut is the end of the single round too, whichever thread it was of. This gives what comes
  // after the cut: the day's next thread once `today` has recorded it, or else the same one afresh.
  pub fn go_past_cut(cut: Progress, today: Day?) -> Progress {
    forget_single()
    (today.map(Progress.of_day) else Progress { puzzle: cut.puzzle }).aimed_like(cut)
  }

  pub fn leave_for_thread(left: Progress, kind: Kind) -> Progress {
    link.forget()
    leave(left)
    Progress { puzzle: Puzzle { kind, number: fresh_number() } }.aimed_like(left)
  }

  pub fn leave_for_day(left: Progress) -> Progress {
    number = fresh_number()
    link.show_day(number)
    leave(left)
    kept_or_new_day(number).aimed_like(left)
  }

  // Choosing something else ends the single round, and the day that's showing. Other days stay, but
  // only their own links lead back to them.
  fn leave(left: Progress) {
    forget_single()
    number = left.day?.number
    if number is none and @days.value.latest is none { return }
    @days.change(days => {
      days.all.retain(it => it.day?.number != number)
      days.latest = none
    })
  }

  fn forget_single() {
    if @single.value is not none { @single.set(none) }
  }

  fn kept_or_new_day(number: Number) -> Progress {
    @days.value.all.first_where(it => it.day?.number == number) else Progress.of_day(Day(number))
  }
}

fn fresh_number() -> Number { 1 + Random.below(puzzle.highest_number) }
