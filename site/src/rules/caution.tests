import ./helpers { block, patch, reading, throw }
import ./puzzle { Kind, Puzzle }

test "the margin grows with the spread of a patch's counts" {
  // In C2, each crossing per needle stands for 26.18 cm. The spread is (2 + 4 + 4) / 2.
  expect margin([reading("C2", 0), reading("C2", 4)]) == 4139
  expect margin([reading("C2", 2), reading("C2", 2)]) == 1851
  expect margin([]) == 0
}

test "the truth is within the margin in about two rounds out of three, or a few more" {
  set_time_limit(120s)
  var hits = 0
  for luck in 0..120 {
    laid = Puzzle { kind: Kind.all[luck % 6], number: luck + 1 }.thread()
    var readings = List<Reading>()
    throw(edit readings, laid, block("A1", "F4"), :any_way, 10, luck)
    if (estimate.length(readings) - laid.length()).abs() <= margin(readings) { hits += 1 }
  }

  expect 76 <= hits <= 104
}

test "a patch is lopsided until its aimed needles are balanced" {
  level = reading("D3", 1, angle: 0, is_aimed: true)
  expect lopsided_patches([level, level, reading("A1", 1)]) == [patch("D3")]
  expect lopsided_patches([level, reading("D3", 1, angle: 90, is_aimed: true)]).is_empty()
  expect lopsided_patches([level, reading("D3", 1, angle: 20)]).is_empty()
}
