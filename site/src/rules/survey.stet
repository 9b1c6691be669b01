// Everything that the needles have said so far, as the notebook gives it.
import ./angle { Angle }
import ./buffon
import ./caution
import ./cloth { Patch }
import ./estimate
import ./grain { Sector }
import ./needle { Reading }

pub data Survey {
  length: Int?,
  margin: Int,
  unknown: List<Patch>,
  thin: List<Patch>,
  lopsided: List<Patch>,
  grain: Angle?,
  sectors: List<Sector>,
  brightest: Reading?,
}

pub fn Survey.of(readings: [Reading]) -> Survey {
  claim result.length == (if readings.is_empty() { none } else { some(buffon.total(readings)) })
  claim result.thin == cloth.patches.filter(patch => caution.is_thin(readings, patch))
  claim result.unknown == buffon.unknown(readings)

  // No patch is left out of the total without the player being told, and none that's in it is
  // called unknown.
  claim every patch: Patch {
    result.unknown.has(patch) != (any reading in readings { patch.has(reading.needle.middle) })
  }

  claim match result.brightest {
    some(brightest) => brightest.crossings > 0
      and readings.has(brightest)
      and every reading in readings { reading.crossings <= brightest.crossings }
    none => every reading in readings { reading.crossings == 0 }
  }

  Survey {
    length: if readings.is_empty() { none } else { estimate.length(readings) },
    margin: caution.margin(readings),
    unknown: estimate.unknown_patches(readings),
    thin: caution.thin_patches(readings),
    lopsided: caution.lopsided_patches(readings),
    grain: grain.direction(readings),
    sectors: grain.sectors(readings),
    brightest: readings
      .filter(reading => reading.crossings > 0)
      .max_by(reading => reading.crossings),
  }
}
