// Everything that the needles have said so far, as the notebook gives it.
import ./angle { Angle }
import ./buffon
import ./caution
import ./cloth { Patch }
import ./estimate
import ./grain { Sector }
import ./needle { Reading }

pub data Survey {
  length: Int?,
  margin: Int,
  unknown: List<Patch>,
  thin: List<Patch>,
  lopsided: List<Patch>,
  grain: Angle?,
  sectors: List<Sector>,
  brightest: Reading?,
}

pub fn Survey.of(readings: [Reading]) -> Survey {
  claim result.length == (if readings.is_empty() { none } else { some(buffon.total(readings)) })
  claim result.thin == cloth.patches.filter(patch => caution.is_thin(readings, patch))

  Survey {
    length: if readings.is_empty() { none } else { estimate.length(readings) },
    margin: caution.margin(readings),
    unknown: estimate.unknown_patches(readings),
    thin: caution.thin_patches(readings),
    lopsided: caution.lopsided_patches(readings),
    grain: grain.direction(readings),
    sectors: grain.sectors(readings),
    brightest: readings
      .filter(reading => reading.crossings > 0)
      .max_by(reading => reading.crossings),
  }
}
