// The cloth is a patchwork, and its patches are the regions that the estimate is made in. They
// differ in size, so each has to be weighted by its own area.
import json { Json }
import ./geometry { Coordinate, Point }

pub const width = 7200
pub const height = 4800
pub const columns = 6
pub const rows = 4
pub const patch_count = columns * rows

const column_seams: [Coordinate] = [0, 1400, 2500, 3500, 4800, 5900, width]
const row_seams: [Coordinate] = [0, 1300, 2300, 3500, height]

pub type Column = Int where 0 <= it < columns
pub type Row = Int where 0 <= it < rows

pub data Patch is Json { column: Column, row: Row }

pub const patches: List<Patch> =
  List.filled_by(patch_count, i => Patch { column: i % columns, row: i / columns })

pub fn Patch.index(self) -> Int { @row * columns + @column }
pub fn Patch.name(self) -> Text { "{Char("ABCDEF"[@column])}{@row + 1}" }

pub fn Patch.left(self) -> Coordinate { column_seams[@column] }
pub fn Patch.right(self) -> Coordinate { column_seams[@column + 1] }
pub fn Patch.top(self) -> Coordinate { row_seams[@row] }
pub fn Patch.bottom(self) -> Coordinate { row_seams[@row + 1] }
pub fn Patch.width(self) -> Int { @right() - @left() }
pub fn Patch.height(self) -> Int { @bottom() - @top() }

pub fn Patch.area(self) -> Int {
  claim result == (@right() - @left()) * (@bottom() - @top()) and result > 0

  @width() * @height()
}

pub fn Patch.middle(self) -> Point {
  Point { x: (@left() + @right()) / 2, y: (@top() + @bottom()) / 2 }
}

// A seam belongs to the patch on its right, or below it.
pub fn Patch.has(self, point: Point) -> Bool {
  @left() <= point.x < @right() and @top() <= point.y < @bottom()
}

pub fn covers(point: Point) -> Bool { 0 <= point.x < width and 0 <= point.y < height }

// The patch at a point, or the nearest one if the point is off the cloth.
pub fn patch_at(point: Point) -> Patch {
  // No part of the cloth is left out, and none is in two patches.
  claim if covers(point) {
    every patch: Patch { patch.has(point) == (patch == result) }
  }

  var column: Column = 0, row: Row = 0
  while column + 1 < columns and column_seams[column + 1] <= point.x { column += 1 }
  while row + 1 < rows and row_seams[row + 1] <= point.y { row += 1 }
  Patch { column, row }
}

claim patches.size == patch_count and patches.sum(patch => patch.area()) == width * height
claim every patch: Patch { patches[patch.index()] == patch }

// A patch weighs as much as the cloth that belongs to it, counted a point at a time.
pub proof fn area_counts_its_points(patch: Patch) {
  claim patch.area() == points_above(patch, height)
}

// How many of the cloth's points with a y under `bottom` belong to the patch.
spec fn points_above(patch: Patch, bottom: Int) -> Int {
  require 0 <= bottom <= height
  claim result == patch.width() * (bottom.clamp(patch.top(), patch.bottom()) - patch.top())

  if bottom == 0 {
    0
  } else {
    points_above(patch, bottom - 1) + points_left_of(patch, width, bottom - 1)
  }
}

// The same for those on one level line with an x under `right`.
spec fn points_left_of(patch: Patch, right: Int, y: Coordinate) -> Int {
  require 0 <= right <= width
  claim result
    == if patch.top() <= y < patch.bottom() {
      right.clamp(patch.left(), patch.right()) - patch.left()
    } else {
      0
    }

  if right == 0 {
    0
  } else {
    points_left_of(patch, right - 1, y) + Int(patch.has(Point { x: right - 1, y }))
  }
}

// A rectangle of patches, given by any two of its opposite corners.
pub data Block is Json { start: Patch, end: Patch }

pub const whole = Block { start: patches[0], end: patches[patch_count - 1] }

// A drag across the whole cloth may start from any of its corners.
pub spec fn Block.is_all_over(self) -> Bool {
  every patch: Patch { @has(patch) }
}

claim whole.is_all_over()

pub fn Block.of(patch: Patch) -> Block {
  claim every other: Patch { result.has(other) == (other == patch) }

  Block { start: patch, end: patch }
}

pub fn Block.top_left(self) -> Patch {
  Patch { column: min(@start.column, @end.column), row: min(@start.row, @end.row) }
}

pub fn Block.bottom_right(self) -> Patch {
  Patch { column: max(@start.column, @end.column), row: max(@start.row, @end.row) }
}

spec fn is_between(first: Int, middle: Int, last: Int) -> Bool {
  first <= middle <= last or last <= middle <= first
}

pub fn Block.has(self, patch: Patch) -> Bool {
  claim result
    == (is_between(@start.column, patch.column, @end.column)
      and is_between(@start.row, patch.row, @end.row))

  (first, last) = (@top_left(), @bottom_right())
  first.column <= patch.column <= last.column and first.row <= patch.row <= last.row
}

pub fn Block.patches(self) -> List<Patch> { patches.filter(patch => @has(patch)) }

pub fn Block.name(self) -> Text {
  if @start == @end { @start.name() } else { "{@top_left().name()} to {@bottom_right().name()}" }
}
