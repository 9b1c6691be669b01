// Reasons not to trust the estimate of length too far.
import math
import ./angle { Lean }
import ./buffon
import ./cloth { Patch }
import ./estimate { Tally }
import ./needle { Reading, readings_in }

// About how far luck may have moved the estimate of the known patches. It's one standard error.
pub fn margin(readings: [Reading]) -> Int {
  math.sum_of(cloth.patches, patch => variance_in(readings, patch)).sqrt().round().to_int_clamped()
}

fn variance_in(readings: [Reading], patch: Patch) -> F64 {
  own = readings_in(readings, patch)
  rate = Tally.of(own).rate() else return 0.0
  count = F64(own.size)

  // A few needles may agree by chance, so the spread starts from a guess that's worth one needle.
  guess = max(rate, 1.0)
  spread = (guess + math.sum_of(own, reading => (F64(reading.crossings) - rate).powi(2))) / count
  length_for_each_crossing = math.pi / 2.0 * F64(patch.area()) / F64(needle.length)
  length_for_each_crossing.powi(2) * spread / count
}

// A thin patch has 1 to 3 needles, and another patch has at least 3 more than it.
pub spec fn is_thin(readings: [Reading], patch: Patch) -> Bool {
  own = buffon.needles_in(readings, patch)
  1 <= own <= 3 and any other: Patch { buffon.needles_in(readings, other) >= own + 3 }
}

const most_when_thin = 3
const least_shortfall = 3

// The patches that have too few needles beside the others. If a player looks again only where it's
// bright, counts that were high by luck get corrected and low ones don't, so the total comes out
// short. Where it's dark, it's the other way round.
pub fn thin_patches(readings: [Reading]) -> List<Patch> {
  claim result == cloth.patches.filter(patch => is_thin(readings, patch))

  fullest = most_needles(readings)
  cloth.patches.filter(patch => {
    own = estimate.tally(readings, patch).needles
    1 <= own <= most_when_thin and fullest >= own + least_shortfall
  })
}

// The most needles that any one patch has.
fn most_needles(readings: [Reading]) -> Int {
  claim every patch: Patch { buffon.needles_in(readings, patch) <= result }
  claim any patch: Patch { buffon.needles_in(readings, patch) == result }

  cloth.patches.map(patch => estimate.tally(readings, patch).needles).max() else panic("no patches")
}

// Until this holds, copying the notebook makes a poor guess, so the page doesn't invite one.
pub fn is_enough_to_guess(readings: [Reading]) -> Bool {
  claim result == (every patch: Patch { buffon.needles_in(readings, patch) >= 2 })

  cloth.patches.all(patch => estimate.tally(readings, patch).needles >= 2)
}

// The patches whose needles were mostly aimed the same way. Buffon's formula expects needles in all
// directions, so combed thread will fool it there. Aiming as many at right angles evens them out.
pub fn lopsided_patches(readings: [Reading]) -> List<Patch> {
  cloth.patches.filter(patch => {
    own = readings_in(readings, patch)
    var aim = Lean {}
    for reading in own {
      if reading.needle.is_aimed { aim += angle.lean(F64(reading.needle.angle)) }
    }

    aim.strength() > 0.51 * F64(own.size)
  })
}
