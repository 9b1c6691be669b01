// A browser's best score for each kind of thread. Only its first cut of a thread counts.
import json { Json }
import ./puzzle { Kind, Puzzle }

const most_remembered = 1000

// `seen` has the threads that were uncovered, latest first.
pub type Scores { by_kind: Map<Text, Int> = Map(), seen: List<Puzzle> = [] }
pub Scores is Json

pub fn Scores.new() -> Scores { Scores {} }

pub fn Scores.best(self, kind: Kind) -> Int? { @by_kind.get(kind.name) }

pub fn Scores.has_seen(self, thread: Puzzle) -> Bool {
  claim result
    == (any other in @seen { other.kind == thread.kind and other.number == thread.number })

  @seen.has(thread)
}

// Notes a cut, and returns whether it counted.
pub fn Scores.record(edit self, thread: Puzzle, points: Int) -> Bool {
  claim result == not old @has_seen(thread)
  claim if result {
    @best(thread.kind) == max(points, old @best(thread.kind) else 0)
  }

  claim every kind: Kind { kind == thread.kind or @best(kind) == old @best(kind) }

  // A thread that has been seen never changes a best score.
  claim if old @has_seen(thread) { identical(@by_kind, old @by_kind) }

  // Another thread moves down a place only if this one wasn't ahead of it already. So it takes
  // 1,000 different threads to push one out.
  claim @seen.first() == thread and @seen.size <= 1000
  claim every i, other in old @seen {
    place = if (old @seen)[..i].has(thread) { i } else { i + 1 }
    other == thread or place >= 1000 or @seen.get(place) == other
  }

  // No thread becomes seen without being cut.
  claim every other in @seen { other == thread or old @has_seen(other) }

  earlier = @seen.find(thread)
  match earlier {
    some(place) => _ = @seen.remove(place)
    none => @by_kind[thread.kind.name] = max(points, @best(thread.kind) else 0)
  }

  @seen.insert(0, thread)
  @seen.truncate(most_remembered)
  earlier is none
}
