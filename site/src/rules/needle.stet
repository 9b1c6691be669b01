import ./angle { Angle }
import ./cloth { Patch }
import ./geometry { Point, Segment, centimeter }

pub const length = 6 * centimeter

// A needle belongs to the patch that its middle is in, though its ends may reach into others.
// `is_aimed` says that the player chose its angle, and chance didn't.
pub data Needle { middle: Point, angle: Angle, is_aimed: Bool = false } where cloth.covers(middle)

pub fn Needle.patch(self) -> Patch {
  claim every patch: Patch { patch.has(@middle) == (patch == result) }

  cloth.patch_at(@middle)
}

// From the eye to the tip.
pub fn Needle.segment(self) -> Segment {
  radians = F64(@angle).to_radians()
  (across, up) = (half_of(radians.cos()), half_of(radians.sin()))
  Segment {
    from: Point { x: @middle.x - across, y: @middle.y + up },
    to: Point { x: @middle.x + across, y: @middle.y - up },
  }
}

fn half_of(share: F64) -> Int {
  (share * F64(length / 2)).round().to_int_clamped(-length / 2, length / 2)
}

// A needle that has landed, with the number of times that the thread crosses it.
pub data Reading { needle: Needle, crossings: Size }

test "a needle is as long at any angle, to a fifth of a millimeter" (angle: Angle) {
  needle = Needle { middle: Point { x: 0, y: 0 }, angle }
  expect needle.segment().length().is_near(600.0, 2.0)
}

test "a needle at 30° points up and to the right" {
  needle = Needle { middle: Point { x: 1000, y: 1000 }, angle: 30 }
  expect needle.segment().to == Point { x: 1260, y: 850 }
}
