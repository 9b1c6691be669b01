// Where the needles of a handful land.
//
// The player chooses patches, and never a spot inside one. A needle is as likely to land on one
// part of its patch as on another, so a patch's needles are a fair sample of it, however many of
// them there are.
import json { Json }
import random
import ./angle { Angle }
import ./cloth { Block, Patch }
import ./evenness
import ./geometry { Point }
import ./needle { Needle, Reading, readings_in }

pub const size = 12

pub type Fall = any_way | one_way(Angle)
pub Fall is Json

// `luck` is fixed for a round, and `earlier` has the needles that are already on the cloth.
pub fn scatter(block: Block, fall: Fall, earlier: [Reading], luck: u32) -> List<Needle> {
  claim result.size == size
  claim every needle in result { block.has(needle.patch()) }
  claim if fall is :one_way(chosen) {
    every needle in result { needle.angle == chosen }
  }

  claim every needle in result { needle.is_aimed == (fall != :any_way) }
  claim if block.is_all_over() { evenness.is_fewest_first(result, earlier) }

  var rng = random.stream(luck, cloth.patch_count + earlier.size)
  var order = block.patches()
  rng.shuffle(edit order)

  // The needles are dealt like cards, starting with the patches that have the fewest.
  order.sort_by(patch => readings_in(earlier, patch).size)
  var needles = List<Needle>()
  for i in 0..size {
    invariant every j, needle in needles { needle.patch() == order[j % order.size] }

    patch = order[i % order.size]
    middle = landing_spot(patch, readings_in(earlier, patch).size + i / order.size, luck)
    needles.push(match fall {
      :any_way => Needle { middle, angle: rng.below(180) }
      :one_way(chosen) => Needle { middle, angle: chosen, is_aimed: true }
    })
  }

  proof if block.is_all_over() {
    evenness.dealing_in_order_is_fewest_first(needles, earlier, order)
  }

  needles
}

// A patch's first needle lands anywhere in it. Each one after that is a fixed stride further on,
// wrapping at the seams. These strides (Roberts's R2 sequence) keep the needles well apart, so that
// their numbers can be read.
const stride_across = 0.7548776662
const stride_down = 0.5698402910

fn landing_spot(patch: Patch, turn: Int, luck: u32) -> Point {
  claim patch.has(result)

  var rng = random.stream(luck, patch.index())
  across = (rng.float() + stride_across * F64(turn)).floor_mod(1.0)
  down = (rng.float() + stride_down * F64(turn)).floor_mod(1.0)
  Point {
    x: patch.left() + (across * F64(patch.width())).to_int_clamped(0, patch.width() - 1),
    y: patch.top() + (down * F64(patch.height())).to_int_clamped(0, patch.height() - 1),
  }
}
