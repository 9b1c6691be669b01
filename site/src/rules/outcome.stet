// All that can be seen once the ribbon has been cut.
import ./buffon
import ./caution
import ./cloth
import ./estimate
import ./needle { Reading }
import ./round { Guess, Round }
import ./score { Truth }
import ./thread { Thread }

// `places` are where the thread crosses the needle, from 0 at its eye to 1 at its tip.
pub data Crossed { reading: Reading, places: List<F64> }

// `unseen` is how much of the thread lay under patches that had no needles. `thin_said`
// is the estimate for the patches that had too few, and `thin_held` is what really lay under them.
pub data Outcome {
  thread: Thread,
  truth: Truth,
  guess: Guess,
  needles: List<Crossed>,
  unseen: Int,
  thin_said: Int,
  thin_held: Int,
  unweighted: Int?,
}

pub fn Outcome.of(played: Round) -> Outcome? {
  spec readings = played.readings
  spec thin_patches = cloth.patches.filter(patch => caution.is_thin(readings, patch))
  claim (result is none) == (played.guess is none)
  claim if result is some(ending) {
    ending.thread == played.puzzle.thread()
      and ending.truth == Truth.of(ending.thread)
      and ending.guess == played.guess
  }

  // Every needle is shown again, with a dot for each crossing that it counted.
  claim if result is some(ending) {
    ending.needles.size == readings.size and every i, crossed in ending.needles {
      crossed.reading == readings[i] and crossed.places.size == readings[i].crossings
    }
  }

  // "Looking back" adds up the very patches that the notebook called unknown, or thin.
  claim if result is some(ending) {
    ending.unseen == buffon.unknown(readings).sum(patch => ending.thread.length_in(patch))
      and ending.thin_said == thin_patches.sum(patch => buffon.share(readings, patch))
      and ending.thin_held == thin_patches.sum(patch => ending.thread.length_in(patch))
      and (ending.unweighted is none) == readings.is_empty()
      and (ending.unweighted else 0) == buffon.plain_average(readings)
  }

  laid = try played.uncovered()
  thin = caution.thin_patches(played.readings)
  Outcome {
    thread: laid,
    truth: Truth.of(laid),
    guess: try played.guess,
    needles: played.readings.map(reading => Crossed {
      reading,
      places: laid.crossing_places(reading.needle),
    }),
    unseen: estimate.unknown_patches(played.readings).sum(patch => laid.length_in(patch)),
    thin_said: thin.sum(
      patch => estimate.length_in(played.readings, patch) else panic("a thin patch has needles")
    ),
    thin_held: thin.sum(patch => laid.length_in(patch)),
    unweighted: estimate.unweighted_length(played.readings),
  }
}

pub fn Outcome.score(self) -> Int { @truth.score(@guess) }
