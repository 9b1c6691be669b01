// Estimates the thread's length from the needles alone.
//
// A needle of length l, dropped at random on an area A that holds a length L of thread, is crossed
// 2 l L / (π A) times on average. That's Buffon's needle, and it holds for thread of any shape.
// It's solved for L in each patch by itself, and the patches are then added up.
import ./buffon
import ./cloth { Patch }
import ./needle { Reading, readings_in }

// π/2 is taken as 355/226, which is right to seven digits and keeps the sums in whole numbers.
const half_pi_above = 355
const half_pi_below = 226

pub data Tally { needles: Int = 0, crossings: Int = 0 }

pub fn Tally.of(readings: [Reading]) -> Tally {
  Tally { needles: readings.size, crossings: readings.sum(reading => reading.crossings) }
}

pub fn tally(readings: [Reading], patch: Patch) -> Tally {
  claim result.needles == buffon.needles_in(readings, patch)
  claim result.crossings == buffon.crossings_in(readings, patch)

  Tally.of(readings_in(readings, patch))
}

// What each of a patch's needles counted, highest first.
pub fn counts_in(readings: [Reading], patch: Patch) -> List<Size> {
  claim every i in 1..result.size { result[i - 1] >= result[i] }

  // No needle is left out, listed twice, or listed under a patch that its middle isn't in.
  claim every count: Size {
    result.count(listed => listed == count)
      == readings.count(reading => patch.has(reading.needle.middle) and reading.crossings == count)
  }

  // The list agrees with the tally beside it.
  claim result.size == buffon.needles_in(readings, patch)
  claim result.sum() == buffon.crossings_in(readings, patch)

  readings_in(readings, patch).map(reading => reading.crossings).sorted_by(count => -count)
}

// Crossings for each needle.
pub fn Tally.rate(self) -> F64? {
  if @needles == 0 { none } else { F64(@crossings) / F64(@needles) }
}

// How much thread an area holds, if these needles are a fair sample of it.
fn Tally.length_over(self, area: Int) -> Int? {
  if @needles == 0 { return none }
  half_pi_above * area * @crossings / (half_pi_below * needle.length * @needles)
}

// This is none for a patch that has no needles. It's unknown, which isn't the same as empty.
pub fn length_in(readings: [Reading], patch: Patch) -> Int? {
  claim (result is none) == (buffon.needles_in(readings, patch) == 0)
  claim (result else 0) == buffon.share(readings, patch)

  tally(readings, patch).length_over(patch.area())
}

// The thread under the patches that have needles. Nothing is assumed about the others.
pub fn length(readings: [Reading]) -> Int {
  claim result == buffon.total(readings)

  var total = 0
  for patch in cloth.patches {
    if length_in(readings, patch) is some(share) { total += share }
  }

  total
}

pub fn unknown_patches(readings: [Reading]) -> List<Patch> {
  claim result == buffon.unknown(readings)
  claim every patch: Patch {
    result.has(patch) == (every reading in readings { reading.needle.patch() != patch })
  }

  cloth.patches.filter(patch => not readings.any(reading => reading.is_in(patch)))
}

// What a careless surveyor would get, by averaging all the needles wherever they fell. It's only
// shown at the end, for comparison.
pub fn unweighted_length(readings: [Reading]) -> Int? {
  claim (result is none) == readings.is_empty()
  claim (result else 0) == buffon.plain_average(readings)

  Tally.of(readings).length_over(cloth.width * cloth.height)
}
