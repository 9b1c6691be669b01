import ./helpers { reading }

// One needle in C2, where each crossing stands for 26.18 cm, and one that counts nothing in each of
// the other patches.
fn all_known(crossings: Size) -> List<Reading> {
  cloth.patches.map(it => reading(it.name(), if it.name() == "C2" { crossings } else { 0 }))
}

test "a ribbon that's exactly on a mark of the notebook's length is let through" {
  // The notebook writes 3.403 m as 3.4 m, and 10.996 m as 11.0 m.
  (crossings, half, half_again) = each((13, 17_000, 51_000), (42, 55_000, 165_000))
  readings = all_known(crossings)
  expect Misfit.of(half - 1000, readings) == :too_short
  expect Misfit.of(half, readings) is none and Misfit.of(half_again, readings) is none
  expect Misfit.of(half_again + 1000, readings) == :too_long
}

test "while a patch is unknown, a ribbon can look too short but not too long" {
  readings = all_known(42)[1..]
  expect Misfit.of(54_000, readings) == :too_short
  expect Misfit.of(each(55_000, 166_000, 250_000), readings) is none
}

test "with no needles, no ribbon is far off" (ribbon: Ribbon) {
  expect Misfit.of(ribbon, []) is none
}

test "needles that found no thread anywhere make any ribbon look too long" {
  expect Misfit.of(1000, all_known(0)) == :too_long
}
