// What the estimate of length has to be, and why heaping needles can't inflate it. None of this is
// built into the page. estimate.stet is proved to give the same numbers.
import ./cloth { Patch }
import ./needle { Reading }

pub spec fn needles_in(readings: [Reading], patch: Patch) -> Int {
  readings.count(reading => reading.needle.patch() == patch)
}

pub spec fn crossings_in(readings: [Reading], patch: Patch) -> Int {
  readings.sum(reading => if reading.needle.patch() == patch { reading.crossings } else { 0 })
}

// The patches that have no needles, each listed once.
pub spec fn unknown(readings: [Reading]) -> [Patch] {
  cloth.patches.filter(patch => needles_in(readings, patch) == 0)
}

// π/2 × area × crossings per needle ÷ a needle's 6 cm, rounded down.
spec fn formula(area: Int, crossings: Int, needles: Int) -> Int {
  if needles == 0 { 0 } else { 355 * area * crossings / (226 * 600 * needles) }
}

pub spec fn share(readings: [Reading], patch: Patch) -> Int {
  formula(patch.area(), crossings_in(readings, patch), needles_in(readings, patch))
}

pub spec fn total(readings: [Reading]) -> Int { cloth.patches.sum(patch => share(readings, patch)) }

// The same formula over the whole cloth, as though it didn't matter where the needles fell.
pub spec fn plain_average(readings: [Reading]) -> Int {
  formula(7200 * 4800, readings.sum(reading => reading.crossings), readings.size)
}

// However many needles are heaped on other patches, a patch's share stays as it was.
pub proof fn heaping_elsewhere_changes_nothing(before: [Reading], heap: [Reading], patch: Patch) {
  require every reading in heap { reading.needle.patch() != patch }
  claim share(before + heap, patch) == share(before, patch)
}

// Heaping needles on one patch can't raise the total, unless they're crossed more often than the
// needles that were already there. Their number alone adds nothing.
pub proof fn heaping_never_inflates(before: [Reading], heap: [Reading], patch: Patch) {
  require every reading in heap { reading.needle.patch() == patch }
  require needles_in(before, patch) > 0
  require crossings_in(heap, patch) * needles_in(before, patch)
    <= crossings_in(before, patch) * needles_in(heap, patch)
  claim total(before + heap) <= total(before)

  lower_rate_gives_less(
    patch.area(),
    crossings_in(before + heap, patch),
    needles_in(before + heap, patch),
    crossings_in(before, patch),
    needles_in(before, patch),
  )
  prove every other in cloth.patches { share(before + heap, other) <= share(before, other) } by {
    if other != patch { heaping_elsewhere_changes_nothing(before, heap, other) }
  }
}

proof fn lower_rate_gives_less(
  area: Int,
  crossings: Int,
  needles: Int,
  other_crossings: Int,
  other_needles: Int,
) {
  require area >= 0 and crossings >= 0 and needles > 0 and other_needles > 0
  require crossings * other_needles <= other_crossings * needles
  claim formula(area, crossings, needles) <= formula(area, other_crossings, other_needles)
}
