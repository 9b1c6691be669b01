import ./handful { Fall }
import ./helpers { add_handfuls, block, patch, reading }
import ./puzzle { Kind, Number, Puzzle }
import ./round { Round }

test "the margin grows with the spread of a patch's counts" {
  // In C2, each crossing per needle stands for 26.18 cm. The spread is (2 + 4 + 4) / 2.
  expect margin([reading("C2", 0), reading("C2", 4)]) == 4139
  expect margin([reading("C2", 2), reading("C2", 2)]) == 1851
  expect margin([]) == 0
}

test "the truth is within the margin in about two rounds out of three, or a few more" {
  set_time_limit(120s)
  var hits = 0
  for luck in 0..120 {
    laid = Puzzle { kind: Kind.all[luck % 6], number: luck + 1 }.thread()
    var readings = List<Reading>()
    add_handfuls(edit readings, laid, block("A1", "F4"), :any_way, 10, luck)
    if (estimate.length(readings) - laid.length()).abs() <= margin(readings) { hits += 1 }
  }

  expect 76 <= hits <= 104
}

test "a patch is lopsided until its aimed needles are balanced" {
  level = reading("D3", 1, angle: 0, is_aimed: true)
  expect lopsided_patches([level, level, reading("A1", 1)]) == [patch("D3")]
  expect lopsided_patches([level, reading("D3", 1, angle: 90, is_aimed: true)]).is_empty()
  expect lopsided_patches([level, reading("D3", 1, angle: 20)]).is_empty()
}

fn needles(name: Str, count: Int) -> List<Reading> { List.filled(count, reading(name, 1)) }

test "a patch is thin with 1 to 3 needles, when another has at least 3 more" {
  // These are the fewest needles on F4 that make A1 thin, when it has 1, 2 or 3.
  (own, enough) = each((1, 4), (2, 5), (3, 6))
  expect thin_patches(needles("A1", own) + needles("F4", enough - 1)).is_empty()
  expect thin_patches(needles("A1", own) + needles("F4", enough)) == [patch("A1")]
}

test "a patch with no needles, or with four, is never thin" {
  expect thin_patches([]).is_empty()
  expect thin_patches(needles("A1", each(0, 4)) + needles("F4", 100)).is_empty()
}

test "aimed needles count like any others toward a patch being thin" {
  aimed = ["A1", "F4", "F4", "F4", "F4"].map(name => reading(name, 0, is_aimed: true))
  expect thin_patches(aimed) == [patch("A1")]
}

test "scattering all over leaves no patch thin, however the needles fall" (
  falls: List<Fall>,
  number: Number,
) {
  var round = Round(Puzzle { kind: :skein, number })
  for fall in falls {
    _ = round.scatter(cloth.whole, fall)
    expect thin_patches(round.readings).is_empty()
  }
}
