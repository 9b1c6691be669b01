// The kinds of tangle. Each sets its own trap for a careless sample.
import json { Json }
import random
import ./round { tape_length }
import ./pen { Pen, Spot, is_inside_hem }
import ./thread { Thread }

pub table Kind | title: Str       | handfuls: Int | hint: Str {
  skein        | "Loose skein"    | 12            | "An easy wander with one knot in it. Scatter all over eight times, then look again where it's bright."
  combed       | "Combed"         | 12            | "Much of this one runs one way. Needles along the grain miss it, and needles across it overcount."
  corner       | "Crowded corner" | 10            | "A lot of this one is heaped in a corner. Don't judge the cloth by it, and don't miss it."
  decoys       | "Three knots"    | 10            | "One knot is denser than the other two. A single lucky needle can point to the wrong one."
  crossed      | "Crossed combs"  | 10            | "Two stretches are combed in different directions. The grain is their average."
  thimble      | "A thimbleful"   | 3             | "Only three handfuls. Spread them thin, or leave some patches to your judgment."
}

// Loose skein's advice would spend too much of a day's pincushion.
pub fn Kind.hint_in_day(self) -> Text {
  if self == :skein { "{@hint.cut('.').0}." } else { @hint }
}

pub const highest_number = 99_999
pub type Number = Int where 1 <= it <= highest_number

// The same kind and number always give the same thread, so a friend can be sent it.
pub data Puzzle is Json { kind: Kind, number: Number }

// Seeds the needles. Two people who make the same throws at a puzzle get the same needles.
pub fn Puzzle.luck(self) -> u32 { u32((Int(@kind) + 1) * (highest_number + 1) + @number) }

// With less grain than this, guessing its direction would be a matter of luck.
const least_grain = 0.27
const most_tries = 20

// All of the thread is under the patches, and half a needle or more from the cloth's edge.
spec fn keeps_to_hem(laid: Thread) -> Bool {
  every piece in laid.pieces { is_inside_hem(piece.from) and is_inside_hem(piece.to) }
}

pub fn Puzzle.thread(self) -> Thread {
  claim keeps_to_hem(result)

  var pen = Pen(random.stream(@number, Int(@kind)))
  var laid = lay(edit pen, @kind)
  for _ in 1..most_tries {
    if laid.grain().strength() >= least_grain and laid.length() < tape_length { break }
    laid = lay(edit pen, @kind)
  }

  laid
}

fn lay(edit pen: Pen, kind: Kind) -> Thread {
  claim keeps_to_hem(result)

  pen.start_again()
  grain = pen.between(0.0, 180.0)

  // Without this, a player would soon learn how long each kind is.
  size = pen.between(0.7, 1.35)
  match kind {
    :skein | :thimble => lay_skein(edit pen, grain, size)
    :combed => lay_combed(edit pen, grain, size)
    :corner => lay_corner(edit pen, grain, size)
    :decoys => lay_decoys(edit pen, grain, size)
    :crossed => lay_crossed(edit pen, grain, size)
  }

  Thread.through(pen.points)
}

pub fn Kind.next(self) -> Kind { Kind.all[(Int(self) + 1) % Kind.all.size] }

fn lay_skein(edit pen: Pen, grain: F64, size: F64) {
  pen.wander(550.0 * size, grain)
  lay_knot(edit pen, knot_spot(edit pen), 210.0 * size)
  pen.wander(550.0 * size, grain)
}

fn lay_combed(edit pen: Pen, grain: F64, size: F64) {
  pen.wander(200.0 * size, grain)
  pen.comb(Spot { x: pen.between(26.0, 46.0), y: 24.0 }, grain, 44.0, 28.0 * size)
  lay_knot(edit pen, knot_spot(edit pen), 210.0 * size)
  pen.wander(200.0 * size, grain)
}

fn lay_corner(edit pen: Pen, grain: F64, size: F64) {
  corner = Spot { x: either(edit pen, 14.0, 58.0), y: either(edit pen, 13.0, 35.0) }
  pen.wander(350.0 * size, grain)
  pen.comb(corner, grain, 19.0, 17.0)
  pen.snarl(corner, 9.0, 330.0 * size)
  lay_knot(
    edit pen,
    corner + Spot { x: pen.between(-4.0, 4.0), y: pen.between(-4.0, 4.0) },
    150.0 * size,
  )
  pen.wander(350.0 * size, grain)
}

fn lay_decoys(edit pen: Pen, grain: F64, size: F64) {
  densest = pen.between(0.0, 3.0).to_int_clamped(0, 2)
  for i, x in [14.0, 36.0, 58.0] {
    pen.wander(300.0 * size, grain)
    spot = Spot { x: x + pen.between(-5.0, 5.0), y: pen.between(9.0, 39.0) }
    lay_knot(edit pen, spot, size * (if i == densest { 270.0 } else { 120.0 }))
  }

  pen.wander(100.0 * size, grain)
}

fn lay_crossed(edit pen: Pen, grain: F64, size: F64) {
  first_x = either(edit pen, 20.0, 52.0)
  pen.wander(150.0 * size, grain)
  pen.comb(Spot { x: first_x, y: 24.0 }, grain - 25.0, 32.0, 24.0 * size)
  lay_knot(edit pen, knot_spot(edit pen), 210.0 * size)
  pen.comb(Spot { x: 72.0 - first_x, y: 24.0 }, grain + 35.0, 30.0, 20.0 * size)
  pen.wander(150.0 * size, grain)
}

fn lay_knot(edit pen: Pen, middle: Spot, length: F64) { pen.snarl(middle, 4.2, length) }

fn knot_spot(edit pen: Pen) -> Spot {
  Spot { x: pen.between(9.0, 63.0), y: pen.between(9.0, 39.0) }
}

fn either(edit pen: Pen, first: F64, second: F64) -> F64 {
  if pen.between(0.0, 1.0) < 0.5 { first } else { second }
}
