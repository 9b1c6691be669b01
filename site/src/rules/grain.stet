// Estimates the grain from the needles alone. A needle along the grain is crossed least often.
//
// Each needle is only compared with the others in its own patch. Otherwise, whichever direction
// happened to be thrown at a crowded patch would seem to lie across the grain.
import math
import ./angle { Angle, Lean }
import ./cloth { Patch }
import ./estimate { Tally }
import ./needle { Reading, readings_in }

// How one needle differs from its patch's average, in its direction and in its crossings.
data Contrast { angle: Angle, turn: Lean, excess: F64, weight: F64 }

// A knot's counts vary wildly and say little about direction, so a patch's weight stops growing
// at this many crossings for each needle.
const highest_useful_rate = 2.5

fn contrasts_in(readings: [Reading], patch: Patch) -> List<Contrast> {
  own = readings_in(readings, patch)
  rate = Tally.of(own).rate() else return []
  if rate == 0.0 or own.all(reading => reading.needle.angle == own[0].needle.angle) { return [] }

  var usual = Lean {}
  for reading in own {
    usual += angle.lean(F64(reading.needle.angle)) / F64(own.size)
  }

  weight = F64(patch.area()) * min(rate, highest_useful_rate) / F64(own.size)
  own.map(reading => Contrast {
    angle: reading.needle.angle,
    turn: angle.lean(F64(reading.needle.angle)) - usual,
    excess: F64(reading.crossings) / rate - 1.0,
    weight,
  })
}

fn contrasts(readings: [Reading]) -> List<Contrast> {
  cloth.patches.flat_map(patch => contrasts_in(readings, patch))
}

// The direction in which needles are crossed least, by a least-squares fit. It's none until the
// needles point in at least three well-spread directions, since two can't tell a grain from its
// mirror image.
pub fn direction(readings: [Reading]) -> Angle? {
  var xx = 0.0, xy = 0.0, yy = 0.0, pull = Lean {}
  for Contrast { turn, excess, weight, .. } in contrasts(readings) {
    xx += weight * turn.x * turn.x
    xy += weight * turn.x * turn.y
    yy += weight * turn.y * turn.y
    pull += turn * (weight * excess)
  }

  is_well_spread = xx * yy - xy * xy > 0.05 * (xx + yy) * (xx + yy)
  if not is_well_spread or pull.strength() < 0.000001 * (xx + yy) { return none }
  Lean { x: xy * pull.y - yy * pull.x, y: xy * pull.x - xx * pull.y }.angle()
}

pub const sector_width = 30

// How often the needles near one angle are crossed, where 1 is usual for their patches.
pub data Sector { key angle: Angle, rate: F64? }

pub fn sectors(readings: [Reading]) -> List<Sector> {
  all = contrasts(readings)
  List.filled_by(180 / sector_width, i => {
    // A needle can be aimed exactly halfway between two sectors, and then counts in both.
    near = all.filter(it => angle.between(it.angle, i * sector_width) <= sector_width / 2)
    weight = math.sum_of(near, it => it.weight)
    excess = math.sum_of(near, it => it.weight * it.excess)
    Sector {
      angle: i * sector_width,
      rate: if near.is_empty() { none } else { 1.0 + excess / weight },
    }
  })
}
