// The best scores, and the threads that have been seen, which this browser keeps.
import storage
import ./rules/puzzle { Kind, Puzzle }
import ./rules/scores { Scores }

live saved = storage.slot("best-scores", Scores())

pub fn score(kind: Kind) -> Int? { @saved.value.best(kind) }

pub fn has_seen(thread: Puzzle) -> Bool { @saved.value.has_seen(thread) }

// Returns whether the cut counted. That goes by what's saved now, since this tab may not have heard
// of another's cut yet.
pub fn record(thread: Puzzle, points: Int) -> Bool {
  @saved.change(it => it.record(thread, points))
}
