import ./angle { Angle }
import ./cloth { Block, Patch }
import ./handful { Fall }
import ./needle { Needle, Reading }
import ./puzzle { Puzzle }
import ./round { Round }
import ./thread { Thread }

pub fn patch(name: Str) -> Patch {
  cloth.patches.first_where(it => it.name() == name) else panic("no patch is named {name}")
}

pub fn block(from: Str, to: Str) -> Block { Block { start: patch(from), end: patch(to) } }

// A made-up needle in the middle of a patch.
pub fn reading(name: Str, crossings: Size, angle: Angle = 0, is_aimed: Bool = false) -> Reading {
  Reading { needle: Needle { middle: patch(name).middle(), angle, is_aimed }, crossings }
}

// Throws real handfuls at a thread, with no limit on how many.
pub fn add_handfuls(
  edit readings: List<Reading>,
  laid: Thread,
  target: Block,
  fall: Fall,
  handfuls: Int,
  luck: Int,
) {
  for _ in 0..handfuls {
    for needle in handful.scatter(target, fall, readings, u32(luck)) {
      readings.push(Reading { needle, crossings: laid.crossings(needle) })
    }
  }
}

// The needles that Loose skein of this number gives for these throws, each from one patch to
// another.
pub fn readings_of(throws: [(Str, Str, Fall)], number: Int = 1) -> List<Reading> {
  var round = Round(Puzzle { kind: :skein, number })
  for (from, to, fall) in throws { _ = round.scatter(block(from, to), fall) }
  round.readings
}
