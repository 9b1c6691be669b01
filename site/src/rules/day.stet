// A day's work: one thread of each kind, in order, which share a pincushion.
import json { Json }
import ./cloth { Block }
import ./handful { Fall }
import ./outcome { Outcome }
import ./puzzle { Kind, Number, Puzzle }
import ./round { Round }
import ./scores { Scores }

pub const handfuls = 30
pub const thread_count = Kind.all.size
pub const most_points = 100 * thread_count

// How one of the threads went. `was_first` is whether this browser had never cut it before.
pub data Cut is Json { handfuls: Size, points: Int, was_first: Bool }

// `cuts` is in the order of the kinds. The handfuls of the thread in hand are counted by its round
// alone, so there's no second count that could disagree with the needles.
// `is_spoiled` is whether any of the threads had been seen, when the latest cut was made.
pub type Day { pub readonly number: Number, pub readonly cuts: List<Cut>, is_spoiled: Bool = false }
  claim @cuts.size <= 6 and @cuts.sum(cut => cut.handfuls) <= 30
  claim every i, cut in @cuts {
    cut.handfuls <= Kind.all[i].handfuls and 0 <= cut.points <= 100
  }
  // There's no going back, so a cut is never undone, or made again.
  claim every method { @number == old @number and @cuts.starts_with(old @cuts) }
  claim every method { @is_spoiled or not old @is_spoiled }

pub Day is Json

pub fn Day.new(number: Number) -> Day {
  claim result.number == number and result.cuts.is_empty() and not result.is_spoiled

  Day { number, cuts: [] }
}

pub fn Day.is_finished(self) -> Bool {
  claim result == (@cuts.size == 6)

  @cuts.size == thread_count
}

// The thread that's to be cut next. A finished day stays at its last.
pub fn Day.thread(self) -> Puzzle {
  claim result.number == @number and Int(result.kind) == min(@cuts.size, 5)

  Puzzle { kind: Kind.all[min(@cuts.size, thread_count - 1)], number: @number }
}

// The handfuls that the threads which have been cut didn't take.
pub fn Day.unspent(self) -> Size {
  claim result + @cuts.sum(cut => cut.handfuls) == 30

  handfuls - @cuts.sum(cut => cut.handfuls)
}

// How many handfuls the next thread begins with.
pub fn Day.allowance(self) -> Size {
  claim result == (if @cuts.size == 6 { 0 } else { min(@unspent(), Kind.all[@cuts.size].handfuls) })

  if @is_finished() { 0 } else { min(@unspent(), @thread().kind.handfuls) }
}

// Whether this is the round that the day is waiting for.
pub fn Day.is_waiting_for(self, played: Round) -> Bool {
  claim result
    == (Int(played.puzzle.kind) == @cuts.size
      and played.puzzle.number == @number
      and played.handfuls == min(@unspent(), played.puzzle.kind.handfuls))

  not @is_finished() and played.puzzle == @thread() and played.handfuls == @allowance()
}

// What's in the pincushion while `shown` is on the table. It may have been recorded already.
pub fn Day.handfuls_left(self, shown: Round) -> Int {
  spec on_cloth = if @is_waiting_for(shown) { shown.readings.size } else { 0 }
  claim 12 * (@cuts.sum(cut => cut.handfuls) + result) + on_cloth == 12 * 30

  // A thread is never offered a handful that the day hasn't got.
  claim result >= 0
  claim if @is_waiting_for(shown) {
    shown.handfuls_left == min(result, shown.puzzle.kind.handfuls - on_cloth / 12)
  }

  @unspent() - (if @is_waiting_for(shown) { shown.handfuls - shown.handfuls_left } else { 0 })
}

spec fn after_throw(before: Round, block: Block, fall: Fall) -> Round {
  var after = before
  _ = after.scatter(block, fall)
  after
}

// A throw takes one handful from the pincushion, and is refused only when the day or the thread has
// none to give.
pub proof fn a_throw_costs_one_handful(today: Day, before: Round, block: Block, fall: Fall) {
  require today.is_waiting_for(before) and before.guess is none

  spec (left, after) = (today.handfuls_left(before), after_throw(before, block, fall))
  spec has_room = left > 0 and before.readings.size < 12 * before.puzzle.kind.handfuls
  claim today.is_waiting_for(after)
  claim today.handfuls_left(after) == (if has_room { left - 1 } else { left })
}

// Going on to the next thread costs nothing, and gives nothing back.
pub proof fn moving_on_keeps_the_pincushion(today: Day) {
  spec next = Round(today.thread(), at_most: today.allowance())
  claim today.is_waiting_for(next) == not today.is_finished()
  claim today.handfuls_left(next) == today.unspent()
}

pub fn Day.total(self) -> Int {
  claim result == @cuts.sum(cut => cut.points) and 0 <= result <= 100 * @cuts.size

  @cuts.sum(cut => cut.points)
}

// Takes the handfuls and the score of the next thread's round, once it has been cut.
pub fn Day.record(edit self, played: Round, was_first: Bool) -> Bool {
  claim result == (old @is_waiting_for(played) and played.guess is not none)
  claim if not result { identical(self, old self) }
  claim if result {
    @cuts.size == old @cuts.size + 1 and @is_spoiled == old @is_spoiled
  }

  claim if result and @cuts.last() is some(cut) {
    12 * cut.handfuls == played.readings.size
      and cut.points == Outcome.of(played)?.score()
      and cut.was_first == was_first
  }

  // Only the day's own thread of that kind is taken, and only once.
  claim if result {
    played.puzzle.number == @number and Int(played.puzzle.kind) == old @cuts.size
  }

  claim if result { not @is_waiting_for(played) }

  // Cutting neither gives a handful back nor loses one.
  claim @handfuls_left(played) == old @handfuls_left(played)

  if not @is_waiting_for(played) { return false }
  ending = Outcome.of(played) else return false
  @cuts.push(Cut {
    handfuls: played.handfuls - played.handfuls_left,
    points: ending.score(),
    was_first,
  })

  true
}

fn Day.is_clean(self) -> Bool { not @is_spoiled and @cuts.all(cut => cut.was_first) }

// Whether the day can still set a best, given the threads that this browser has seen.
pub fn Day.can_count(self, known: Scores) -> Bool {
  spec was_repeat = any cut in @cuts { not cut.was_first }
  spec will_repeat = any kind: Kind {
    Int(kind) >= @cuts.size and known.has_seen(Puzzle { kind, number: @number })
  }

  claim result == not (@is_spoiled or was_repeat or will_repeat)

  @is_clean()
    and not Kind.all[@cuts.size..].any(kind => known.has_seen(Puzzle { kind, number: @number }))
}

// A browser's list is of its last 1,000 threads, so the day's own cuts could push off one that's to
// come. This is called before each, so that a day which can't count never counts again.
pub fn Day.note_seen(edit self, known: Scores) {
  claim @is_spoiled == not old @can_count(known)
  claim @cuts == old @cuts

  @is_spoiled = not @can_count(known)
}

// What the best day is, once this one has been taken into account.
pub fn Day.best_after(self, best: Int?) -> Int? {
  claim if @cuts.size == 6 and not @is_spoiled and every cut in @cuts { cut.was_first } {
    result == max(@total(), best else 0)
  } else {
    result == best
  }

  // The best day never falls, and never rises by a day that the page said didn't count.
  claim if best is some(earlier) { (result else -1) >= earlier }
  claim every known: Scores { @can_count(known) or result == best }

  if @is_finished() and @is_clean() { max(@total(), best else 0) } else { best }
}
