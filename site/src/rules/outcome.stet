// All that can be seen once the ribbon has been cut.
import ./caution
import ./estimate
import ./needle { Reading }
import ./round { Guess, Round }
import ./score { Truth }
import ./thread { Thread }

// `places` are where the thread crosses the needle, from 0 at its eye to 1 at its tip.
pub data Crossed { reading: Reading, places: List<F64> }

// `unseen` is how much of the thread lay under patches that had no needles. `thin_said`
// is the estimate for the patches that had too few, and `thin_held` is what really lay under them.
pub data Outcome {
  thread: Thread,
  truth: Truth,
  guess: Guess,
  needles: List<Crossed>,
  unseen: Int,
  thin_said: Int,
  thin_held: Int,
  unweighted: Int?,
}

pub fn Outcome.of(played: Round) -> Outcome? {
  laid = try played.uncovered()
  thin = caution.thin_patches(played.readings)
  Outcome {
    thread: laid,
    truth: Truth.of(laid),
    guess: try played.guess,
    needles: played.readings.map(reading => Crossed {
      reading,
      places: laid.crossing_places(reading.needle),
    }),
    unseen: estimate.unknown_patches(played.readings).sum(patch => laid.length_in(patch)),
    thin_said: thin.filter_map(patch => estimate.length_in(played.readings, patch)).sum(),
    thin_held: thin.sum(patch => laid.length_in(patch)),
    unweighted: estimate.unweighted_length(played.readings),
  }
}

pub fn Outcome.score(self) -> Int { @truth.score(@guess) }
