import ./angle { Angle }
import ./buffon
import ./cloth { Patch }
import ./geometry { Point, Segment, centimeter }
import ./protractor { is_nearest }

pub const length = 6 * centimeter

// A needle belongs to the patch that its middle is in, though its ends may reach into others.
// `is_aimed` says that the player chose its angle, and chance didn't.
pub data Needle { middle: Point, angle: Angle, is_aimed: Bool = false } where cloth.covers(middle)

pub fn Needle.patch(self) -> Patch {
  claim every patch: Patch { patch.has(@middle) == (patch == result) }

  cloth.patch_at(@middle)
}

// From the eye to the tip.
pub fn Needle.segment(self) -> Segment {
  claim never panics

  // The tip is 3 cm from the middle along the angle, to the nearest tenth of a millimeter, and the
  // eye is as far the other way.
  claim is_nearest(result.to.x - @middle.x, 300, protractor.arrows[@angle].across)
  claim is_nearest(@middle.y - result.to.y, 300, protractor.arrows[@angle].up)
  claim result.from.x + result.to.x == 2 * @middle.x
    and result.from.y + result.to.y == 2 * @middle.y

  (across, up) = to_tip[@angle]
  Segment {
    from: Point { x: @middle.x - across, y: @middle.y + up },
    to: Point { x: @middle.x + across, y: @middle.y - up },
  }
}

// The way from a needle's middle to its tip, for each angle. The build works these out, so no count
// depends on how a browser rounds a sine.
const to_tip: List<(Half, Half)> = List.filled_by(180, degrees => {
  radians = F64(degrees).to_radians()
  (half_of(radians.cos()), half_of(radians.sin()))
})

type Half = Int where -length / 2 <= it <= length / 2

fn half_of(share: F64) -> Half {
  (share * F64(length / 2)).round().to_int_clamped(-length / 2, length / 2)
}

// A needle that has landed, with the number of times that the thread crosses it.
pub data Reading { needle: Needle, crossings: Size }

pub fn Reading.is_in(self, patch: Patch) -> Bool {
  claim result == (@needle.patch() == patch)

  patch.has(@needle.middle)
}

// A patch's own needles, in the order that they fell.
pub fn readings_in(readings: [Reading], patch: Patch) -> List<Reading> {
  claim result == readings.filter(reading => reading.needle.patch() == patch)
  claim result.size == buffon.needles_in(readings, patch)

  readings.filter(reading => reading.is_in(patch))
}

test "a needle is as long at any angle, to a fifth of a millimeter" (angle: Angle) {
  needle = Needle { middle: Point { x: 0, y: 0 }, angle }
  expect needle.segment().length().is_near(600.0, 2.0)
}

test "a needle at 30° points up and to the right" {
  needle = Needle { middle: Point { x: 1000, y: 1000 }, angle: 30 }
  expect needle.segment().to == Point { x: 1260, y: 850 }
}
