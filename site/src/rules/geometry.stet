// Points, and the test of whether a piece of thread crosses a needle.
//
// Every position is a whole number of tenths of a millimeter, with y pointing down. So the test
// never rounds, and a needle's count is exact.
import json { Json }

pub const millimeter = 10
pub const centimeter = 100
pub const meter = 10_000

// This is far more room than the cloth needs, and small enough that no product overflows.
pub type Coordinate = Int where -meter <= it <= meter

pub data Point is Json { x: Coordinate, y: Coordinate }
pub data Segment { from: Point, to: Point }

pub fn Point.distance_to(self, other: Point) -> F64 { F64(other.x - @x).hypot(F64(other.y - @y)) }

pub fn Segment.length(self) -> F64 { @from.distance_to(@to) }

// This is positive on one side of the segment's line, negative on the other, and zero on it.
fn Segment.offset_of(self, point: Point) -> Int {
  (@to.x - @from.x) * (point.y - @from.y) - (@to.y - @from.y) * (point.x - @from.x)
}

// A point that's exactly on the needle's line counts as being a hair to one side of it. So a thread
// that passes over the needle at a joint between two pieces is counted once, and not twice.
fn changes_sides(piece: Segment, needle: Segment) -> Bool {
  (needle.offset_of(piece.from) > 0) != (needle.offset_of(piece.to) > 0)
}

pub fn crosses(piece: Segment, needle: Segment) -> Bool {
  // Only a piece that meets the needle is counted, and every piece that passes over it is.
  claim if result {
    reaches_line_of(piece, needle) and reaches_line_of(needle, piece)
  }

  claim if passes_line_of(piece, needle) and reaches_line_of(needle, piece) { result }

  if not changes_sides(piece, needle) { return false }
  (eye, tip) = (piece.offset_of(needle.from), piece.offset_of(needle.to))
  eye <= 0 <= tip or tip <= 0 <= eye
}

// The schoolbook test. Two lines meet at `from + t * (to - from)` along the first, and this gives t
// as a fraction. Its denominator is zero if they're parallel.
spec fn meeting(first: Segment, second: Segment) -> (Int, Int) {
  (across, down) = (second.to.x - second.from.x, second.to.y - second.from.y)
  above = (second.from.x - first.from.x) * down - (second.from.y - first.from.y) * across
  below = (first.to.x - first.from.x) * down - (first.to.y - first.from.y) * across
  (above, below)
}

spec fn reaches_line_of(first: Segment, second: Segment) -> Bool {
  (above, below) = meeting(first, second)
  below != 0 and (0 <= above <= below or below <= above <= 0)
}

spec fn passes_line_of(first: Segment, second: Segment) -> Bool {
  (above, below) = meeting(first, second)
  0 < above < below or below < above < 0
}

// It makes no difference which way the thread was laid.
pub proof fn crosses_either_way(piece: Segment, needle: Segment) {
  claim crosses(piece, needle) == crosses(Segment { from: piece.to, to: piece.from }, needle)
}

// A segment's two ends lie on it too.
spec fn lies_on(point: Point, segment: Segment) -> Bool {
  (from, to) = (segment.from, segment.to)
  (point.x - from.x) * (to.y - from.y) == (point.y - from.y) * (to.x - from.x)
    and (from.x <= point.x <= to.x or to.x <= point.x <= from.x)
    and (from.y <= point.y <= to.y or to.y <= point.y <= from.y)
}

// The thread comes from `before` to a joint that's exactly on the needle, and goes on to `after`.
// If it passes over, it's counted once. If it turns back, it's counted twice or not at all.
pub proof fn joint_on_needle(before: Point, joint: Point, after: Point, needle: Segment) {
  require lies_on(joint, needle)

  spec count = Int(crosses(Segment { from: before, to: joint }, needle))
    + Int(crosses(Segment { from: joint, to: after }, needle))
  claim if passes_line_of(Segment { from: before, to: after }, needle) { count == 1 }
  claim if not reaches_line_of(Segment { from: before, to: after }, needle) {
    count == 0 or count == 2
  }
}

// The same goes for thread that lands on the needle, runs along it, and then leaves.
pub proof fn run_along_needle(before: Point, run: Segment, after: Point, needle: Segment) {
  require lies_on(run.from, needle) and lies_on(run.to, needle)

  spec count = Int(crosses(Segment { from: before, to: run.from }, needle))
    + Int(crosses(run, needle))
    + Int(crosses(Segment { from: run.to, to: after }, needle))
  claim if passes_line_of(Segment { from: before, to: after }, needle) { count == 1 }
  claim if not reaches_line_of(Segment { from: before, to: after }, needle) {
    count == 0 or count == 2
  }

  piece_to_needle(before, run.from, needle)
  piece_to_needle(after, run.to, needle)
}

// Whether a piece with one end on the needle is counted depends only on the side of its other end.
proof fn piece_to_needle(other: Point, joint: Point, needle: Segment) {
  require lies_on(joint, needle)
  claim crosses(Segment { from: other, to: joint }, needle) == (needle.offset_of(other) > 0)
  claim crosses(Segment { from: joint, to: other }, needle) == (needle.offset_of(other) > 0)
}

// Splitting a straight piece in two never adds a crossing or loses one, even if the new joint is on
// the needle. The joint divides the piece in the ratio of `behind` to `ahead`.
pub proof fn joint_changes_no_count(
  piece: Segment,
  joint: Point,
  behind: Int,
  ahead: Int,
  needle: Segment,
) {
  require behind > 0 and ahead > 0
  require (joint.x - piece.from.x) * ahead == (piece.to.x - joint.x) * behind
  require (joint.y - piece.from.y) * ahead == (piece.to.y - joint.y) * behind

  spec first = Segment { ..piece, to: joint }
  spec second = Segment { ..piece, from: joint }
  claim Int(crosses(piece, needle)) == Int(crosses(first, needle)) + Int(crosses(second, needle))

  // The needle's ends are on the same sides of both parts as they are of the whole piece.
  same_sign(first.offset_of(needle.from), second.offset_of(needle.from), behind, ahead)
  same_sign(first.offset_of(needle.to), second.offset_of(needle.to), behind, ahead)

  // An end's offset from the whole piece is the sum of its offsets from the parts.
  prove every end in [needle.from, needle.to] {
    piece.offset_of(end) == first.offset_of(end) + second.offset_of(end)
  }

  // Both parts head the same way across the needle's line, so at most one changes sides.
  same_sign(
    needle.offset_of(joint) - needle.offset_of(piece.from),
    needle.offset_of(piece.to) - needle.offset_of(joint),
    behind,
    ahead,
  )
}

proof fn same_sign(first: Int, second: Int, behind: Int, ahead: Int) {
  require behind > 0 and ahead > 0 and first * ahead == second * behind
  claim (first > 0) == (second > 0) and (first < 0) == (second < 0)
}

// Where a piece that crosses the needle does so, from 0 at the needle's eye to 1 at its tip.
pub fn crossing_place(piece: Segment, needle: Segment) -> F64 {
  (eye, tip) = (F64(piece.offset_of(needle.from)), F64(piece.offset_of(needle.to)))
  eye / (eye - tip)
}
