// The round that's half played, which this tab keeps through a reload.
import json { Json }
import storage
import ./rules/angle { Angle }
import ./rules/cloth { Block }
import ./rules/day { Day }
import ./rules/draft { Draft }
import ./rules/handful { Fall }
import ./rules/puzzle { Puzzle }

pub data Throw { block: Block, fall: Fall }
pub Throw is Json

// This has only what the player chose. The same throws give the same needles, so no count is kept,
// and nothing of the thread. `day` is the one that the round is part of.
pub data Progress {
  puzzle: Puzzle,
  throws: List<Throw> = [],
  draft: Draft = Draft {},
  wants_to_guess: Bool = false,
  is_one_way: Bool = false,
  needle_angle: Angle = 0,
  day: Day? = none,
}

pub Progress is Json

live saved = storage.slot<Progress?>("unfinished-round", none, area: :tab)

// What was kept, unless the page's address names another puzzle.
pub fn progress(linked: Puzzle?) -> Progress? {
  kept = try @saved.value
  if linked is none or linked == kept.puzzle { kept } else { none }
}

pub fn keep(take latest: Progress) { @saved.set(latest) }

pub fn forget() {
  if @saved.value is not none { @saved.set(none) }
}
