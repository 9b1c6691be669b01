// The thread, and the true answers that the player is trying to find.
import math
import ./angle { Lean }
import ./cloth { Patch }
import ./geometry { Point, Segment, centimeter }
import ./needle { Needle }

// The densest knot is the circle of this radius that has the most thread in it.
pub const knot_radius = 4 * centimeter

// A thread is a chain of short, straight pieces.
pub type Thread { pub readonly pieces: List<Segment> }
  // Each piece starts where the last one ended.
  claim every i in 1..@pieces.size { @pieces[i].from == @pieces[i - 1].to }

pub fn Thread.through(points: [Point]) -> Thread {
  claim result.pieces.size == max(points.size - 1, 0)
  claim every i, piece in result.pieces { piece.from == points[i] and piece.to == points[i + 1] }

  var pieces = List<Segment>()
  for i in 1..points.size { pieces.push(Segment { from: points[i - 1], to: points[i] }) }
  Thread { pieces }
}

pub fn Thread.crossings(self, needle: Needle) -> Size {
  claim result == @pieces.count(piece => geometry.crosses(piece, needle.segment()))

  segment = needle.segment()
  @pieces.count(piece => geometry.crosses(piece, segment))
}

// Where each crossing is, from 0 at the needle's eye to 1 at its tip.
pub fn Thread.crossing_places(self, needle: Needle) -> List<F64> {
  claim result.size == @crossings(needle)

  segment = needle.segment()
  crossing = @pieces.filter(piece => geometry.crosses(piece, segment))
  prove crossing.size == @pieces.count(piece => geometry.crosses(piece, segment))
  crossing.map(piece => geometry.crossing_place(piece, segment))
}

pub fn Thread.length(self) -> Int { length_of(@pieces) }

// A piece counts toward the patch that it starts in.
pub fn Thread.length_in(self, patch: Patch) -> Int {
  length_of(@pieces.filter(piece => patch.has(piece.from)))
}

fn length_of(pieces: [Segment]) -> Int {
  math.sum_of(pieces, piece => piece.length()).round().to_int_clamped()
}

// The thread's average direction. Its strength is 1 if all of it runs one way, and near 0 if it has
// no grain.
pub fn Thread.grain(self) -> Lean {
  var total = Lean {}
  for piece in @pieces {
    (across, up) = (F64(piece.to.x - piece.from.x), F64(piece.from.y - piece.to.y))
    total += angle.lean(up.atan2(across).to_degrees()) * piece.length()
  }

  total / F64(max(@length(), 1))
}

// The middle of the densest knot, to the nearest centimeter.
pub fn Thread.densest_knot(self) -> Point {
  var gathered = List.filled(spots_across * spots_down, 0.0)
  for piece in @pieces {
    length = piece.length()
    for spot in spots_near(piece.from) { gathered[spot] += length }
  }

  var densest = 0
  for spot, length in gathered {
    if length > gathered[densest] { densest = spot }
  }

  Point { x: densest % spots_across * centimeter, y: densest / spots_across * centimeter }
}

// The spots that are tried as a knot's middle are a centimeter apart, and are numbered row by row.
const spots_across = cloth.width / centimeter
const spots_down = cloth.height / centimeter

fn spots_near(point: Point) -> List<Int> {
  var spots = List<Int>()
  reach = knot_radius / centimeter
  (near_column, near_row) = (point.x / centimeter, point.y / centimeter)
  for row in max(near_row - reach, 0)..min(near_row + reach + 1, spots_down) {
    for column in max(near_column - reach, 0)..min(near_column + reach + 1, spots_across) {
      (across, down) = (column * centimeter - point.x, row * centimeter - point.y)
      if across * across + down * down <= knot_radius * knot_radius {
        spots.push(row * spots_across + column)
      }
    }
  }

  spots
}
