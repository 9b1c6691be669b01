import ./helpers { add_handfuls, block, reading }
import ./puzzle { Kind, Puzzle }

test "the grain is the direction in which needles are crossed least" {
  readings = [
    reading("B2", 0, angle: 30),
    reading("B2", 3, angle: 90),
    reading("B2", 3, angle: 150),
  ]
  expect direction(readings) == 30
  expect sectors(readings).map(it => it.rate) == [none, some(0.0), none, some(1.5), none, some(1.5)]
}

test "needles that are aimed halfway between two bars count in both" {
  readings = [
    reading("B2", 0, angle: 45),
    reading("B2", 3, angle: 105),
    reading("B2", 3, angle: 165),
  ]
  expect direction(readings) == 45
  expect sectors(readings).filter_map(it => it.rate) == [1.5, 0.0, 0.0, 1.5, 1.5, 1.5]
}

fn mirrored(angle: Angle) -> Angle { (180 - angle) % 180 }

test "the bars lean neither way, so mirrored needles give mirrored bars" (
  others: List<(Angle, u8)>,
) {
  thrown = others + [(each(0..12) * 15, u8(1))]
  bars = sectors(thrown.map(((angle, count)) => reading("B2", count, angle: angle)))
  in_mirror = sectors(thrown.map(((angle, count)) => reading("B2", count, angle: mirrored(angle))))
  for bar in bars {
    expect in_mirror.has(Sector { angle: mirrored(bar.angle), rate: bar.rate })
  }
}

test "the grain is unknown with too few directions, or with no difference between them" {
  expect direction([]) is none
  expect direction([reading("B2", 0, angle: 0), reading("B2", 5, angle: 90)]) is none
  expect direction([0, 60, 120].map(it => reading("B2", 2, angle: it))) is none
}

test "a direction that was only thrown at a crowded patch isn't taken to be across the grain" {
  readings = [reading("A1", 9, angle: 0), reading("B1", 1, angle: 60), reading("C1", 1, angle: 120)]
  expect direction(readings) is none
  expect sectors(readings).all(it => it.rate is none)
}

// The middle error of fifteen threads. A blind guess would be 45° out.
fn usual_error(kind: Kind, handfuls: Int) -> Int {
  errors = List.filled_by(15, i => {
    laid = Puzzle { kind, number: i + 1 }.thread()
    var readings = List<Reading>()
    add_handfuls(edit readings, laid, block("A1", "F4"), :any_way, handfuls, i)
    angle.between(direction(readings) else panic("no grain"), laid.grain().angle())
  })

  errors.sorted()[7]
}

test "a round's needles give a rough grain, and more needles close in on the true one" {
  set_time_limit(120s)
  kind = each(Kind.all)
  expect usual_error(kind, 12) <= 22
  expect usual_error(kind, 100) <= 7
}
