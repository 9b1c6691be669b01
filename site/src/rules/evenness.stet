// Why a player who only scatters all over is never cautioned about thin patches. None of this is
// built into the page. A round starts even, and `Round.scatter` is proved to keep it so.
import ./buffon { needles_in }
import ./caution
import ./cloth { Patch }
import ./needle { Needle, Reading }

// No patch has two needles more than another.
pub spec fn is_even(readings: [Reading]) -> Bool {
  every patch: Patch {
    every other: Patch {
      needles_in(readings, patch) <= needles_in(readings, other) + 1
    }
  }
}

pub proof fn even_has_no_thin_patch(readings: [Reading], patch: Patch) {
  require is_even(readings)
  claim not caution.is_thin(readings, patch)
}

pub spec fn dealt_to(needles: [Needle], patch: Patch) -> Int {
  needles.count(needle => needle.patch() == patch)
}

// No patch gets two of these needles, or gets one while a patch that had fewer gets none.
pub spec fn is_fewest_first(needles: [Needle], earlier: [Reading]) -> Bool {
  every patch: Patch {
    dealt_to(needles, patch) <= 1 and every other: Patch {
      if needles_in(earlier, other) < needles_in(earlier, patch) {
        dealt_to(needles, patch) <= dealt_to(needles, other)
      }
    }
  }
}

pub proof fn dealing_in_order_is_fewest_first(
  needles: [Needle],
  earlier: [Reading],
  order: [Patch],
) {
  require is_permutation(order, cloth.patches) and needles.size <= order.size
  require every j in 0..order.size {
    every i in 0..j {
      needles_in(earlier, order[i]) <= needles_in(earlier, order[j])
    }
  }

  require every i, needle in needles { needle.patch() == order[i] }
  claim is_fewest_first(needles, earlier)

  permutation_distinct(order, cloth.patches, patch => patch)
  prove every patch: Patch { order.has(patch) }
  prove every i, patch in order {
    dealt_to(needles, patch) == (if i < needles.size { 1 } else { 0 })
  }
}
