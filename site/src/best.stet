// The best scores, and the threads that have been seen, which this browser keeps.
import storage
import ./rules/day { Day }
import ./rules/puzzle { Kind, Puzzle }
import ./rules/scores { Scores }

live saved = storage.slot("best-scores", Scores())

// This has its own slot, since a tab that's still running an older page would drop a new field.
live saved_day = storage.slot<Int?>("best-day", none)

pub fn score(kind: Kind) -> Int? { @saved.value.best(kind) }

pub fn has_seen(thread: Puzzle) -> Bool { @saved.value.has_seen(thread) }

// Returns whether the cut counted. That goes by what's saved now, since this tab may not have heard
// of another's cut yet.
pub fn record(thread: Puzzle, points: Int) -> Bool {
  @saved.change(it => it.record(thread, points))
}

pub fn day_total() -> Int? { @saved_day.value }

pub fn can_count(today: Day) -> Bool { today.can_count(@saved.value) }

pub fn note_seen(edit today: Day) { today.note_seen(@saved.value) }

pub fn record_day(today: Day) { @saved_day.change(it => it = today.best_after(it)) }
