// Where things are in the picture. Its units are millimeters of cloth, whatever size it's shown at.
import ../rules/cloth { Block, Patch }
import ../rules/geometry { Point, millimeter }

pub const width = 820.0
pub const height = 720.0

pub data Place { x: F64, y: F64 }
pub Place is vector

pub data Area { x: F64, y: F64, width: F64, height: F64 }

pub fn Area.right(self) -> F64 { @x + @width }
pub fn Area.bottom(self) -> F64 { @y + @height }
pub fn Area.middle(self) -> Place { Place { x: @x + @width / 2.0, y: @y + @height / 2.0 } }

pub fn Area.grown(self, by: F64) -> Area {
  Area { x: @x - by, y: @y - by, width: @width + 2.0 * by, height: @height + 2.0 * by }
}

pub fn Area.has(self, place: Place) -> Bool {
  @x <= place.x <= @right() and @y <= place.y <= @bottom()
}

pub const patchwork = Area {
  x: 50.0,
  y: 42.0,
  width: span(cloth.width),
  height: span(cloth.height),
}

// The patchwork with its border, on which a needle's ends may lie.
pub const quilt = patchwork.grown(32.0)

pub fn span(distance: Int) -> F64 { F64(distance) / F64(millimeter) }

pub fn place_of(point: Point) -> Place {
  Place { x: patchwork.x + span(point.x), y: patchwork.y + span(point.y) }
}

// The nearest point of the patchwork.
pub fn point_at(place: Place) -> Point {
  Point {
    x: ((place.x - patchwork.x) * F64(millimeter)).to_int_clamped(0, cloth.width - 1),
    y: ((place.y - patchwork.y) * F64(millimeter)).to_int_clamped(0, cloth.height - 1),
  }
}

pub fn area_of(block: Block) -> Area {
  (first, last) = (block.top_left(), block.bottom_right())
  corner = place_of(Point { x: first.left(), y: first.top() })
  Area {
    x: corner.x,
    y: corner.y,
    width: span(last.right() - first.left()),
    height: span(last.bottom() - first.top()),
  }
}

pub fn patch_area(patch: Patch) -> Area { area_of(Block.of(patch)) }

// A step of length 1 at an angle that's counterclockwise from level.
pub fn heading(degrees: F64) -> Place {
  Place { x: degrees.to_radians().cos(), y: -degrees.to_radians().sin() }
}

expect point_at(place_of(Point { x: 1230, y: 450 })) == Point { x: 1230, y: 450 }
expect point_at(Place { x: -5.0, y: 900.0 }) == Point { x: 0, y: 4799 }
