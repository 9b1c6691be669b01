import ./helpers { add_handfuls, block, patch, reading }
import ./puzzle { Kind, Puzzle }

test "a patch's estimate is π/2 × its area × its crossings per needle ÷ the needle's length" {
  readings = [reading("A1", 1), reading("C2", 4), reading("A1", 2)]

  // A1 is 14 by 13 cm, and π/2 × 182 × 1.5 ÷ 6 is 71.47 cm. C2 is 10 by 10, which gives 104.71.
  expect length_in(readings, patch("A1")) == 7147
  expect length_in(readings, patch("C2")) == 10471
  expect length(readings) == 7147 + 10471
}

test "a patch with no needles is unknown, and one with no crossings is empty" {
  readings = [reading("B1", 0)]
  expect length_in(readings, patch("B1")) == 0
  expect length_in(readings, patch("B2")) is none
  expect unknown_patches(readings).size == 23
  expect unweighted_length([]) is none
}

test "a hundred needles on a crowded corner weigh no more than one" {
  sparse = cloth.patches.map(it => reading(it.name(), if it.name() == "A1" { 9 } else { 1 }))
  heaped = sparse + List.filled(99, reading("A1", 9))
  expect length(heaped) == length(sparse)
  expect (unweighted_length(heaped) else 0) > 5 * length(sparse)
}

// The average of many estimates, as a share of the true length.
fn average_share(survey: fn(Int) -> Int, true_length: Int) -> F64 {
  F64(List.filled_by(60, luck => survey(luck)).sum()) / F64(60 * true_length)
}

test "estimates average out to the true length, on every kind of thread" {
  set_time_limit(120s)
  laid = Puzzle { kind: each(Kind.all), number: 1 }.thread()
  share = average_share(luck => {
    var readings = List<Reading>()
    add_handfuls(edit readings, laid, block("A1", "F4"), :any_way, 10, luck)
    length(readings)
  }, laid.length())

  expect 0.97 < share < 1.03
}

test "they still do when most of the needles are heaped on the crowded corner" {
  set_time_limit(120s)
  laid = Puzzle { kind: :corner, number: 2 }.thread()
  corner = cloth.Block.of(cloth.patch_at(laid.densest_knot()))
  var careless = 0
  share = average_share(luck => {
    var readings = List<Reading>()
    add_handfuls(edit readings, laid, block("A1", "F4"), :any_way, 6, luck)
    add_handfuls(edit readings, laid, corner, :any_way, 12, luck)
    careless += unweighted_length(readings) else 0
    length(readings)
  }, laid.length())

  expect 0.97 < share < 1.03
  expect careless > 60 * 3 * laid.length()
}

test "needles that all point one way are fooled by combed thread" {
  laid = Puzzle { kind: :combed, number: 1 }.thread()
  grain = laid.grain().angle()
  var along = List<Reading>(), across = List<Reading>()
  add_handfuls(edit along, laid, block("A1", "F4"), :one_way(grain), 12, 1)
  add_handfuls(edit across, laid, block("A1", "F4"), :one_way((grain + 90) % 180), 12, 1)
  expect length(along) * 100 < laid.length() * 65
  expect length(across) * 100 > laid.length() * 120
}
