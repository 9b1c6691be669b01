// The best score for each kind of thread, which this browser keeps.
import json { Json }
import storage
import ./rules/puzzle { Kind }

data Scores { by_kind: Map<Text, Int> = Map() }
Scores is Json

live saved = storage.slot("best-scores", Scores {})

pub fn score(kind: Kind) -> Int? { @saved.value.by_kind.get(kind.name) }

pub fn record(kind: Kind, points: Int) {
  @saved.change(it => it.by_kind[kind.name] = max(points, it.by_kind.get(kind.name) else 0))
}
