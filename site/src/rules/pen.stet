// Lays a thread down a step at a time, in curves that are never tighter than real thread would
// make. Distances here are in centimeters.
import math { pi, tau }
import random { Rng }
import ./cloth
import ./geometry { Point, centimeter }
import ./needle

pub data Spot { x: F64, y: F64 }
pub Spot is vector

pub fn Spot.distance_to(self, other: Spot) -> F64 { (other.x - @x).hypot(other.y - @y) }

fn toward(degrees: F64) -> Spot {
  Spot { x: degrees.to_radians().cos(), y: -degrees.to_radians().sin() }
}

const step_length = 0.3
const cloth_size = Spot { x: F64(cloth.width / centimeter), y: F64(cloth.height / centimeter) }

// A needle's middle always lands on the cloth. Thread that was closer to the edge than half a
// needle would be crossed too seldom, and every estimate would come out short.
pub const hem = needle.length / 2

pub spec fn is_inside_hem(point: Point) -> Bool {
  300 <= point.x <= cloth.width - 300 and 300 <= point.y <= cloth.height - 300
}

pub type Pen {
  rng: Rng,
  at: Spot,
  heading: F64,
  bend: F64 = 0.0,
  pub readonly points: List<Point> = [],
}
  claim every point in @points { is_inside_hem(point) }

pub fn Pen.new(take rng: Rng) -> Pen { Pen { rng, at: cloth_size / 2.0, heading: 0.0 } }

// Begins a new thread at a random spot.
pub fn Pen.start_again(edit self) {
  @points.clear()
  @at = @anywhere()
  @heading = @between(0.0, tau)
}

pub fn Pen.between(edit self, low: F64, high: F64) -> F64 { low + (high - low) * @rng.float() }

// Loose curves all over the cloth, which lean toward `grain`.
pub fn Pen.wander(edit self, length: F64, grain: F64) {
  goal = @laid() + length
  while @laid() < goal {
    @travel_to(@somewhere_along(grain), radius: 2.2, sway: 0.5)
    if @rng.chance(0.3) { @curl() }
  }
}

// Strands that run to and fro, side by side, in an oval.
pub fn Pen.comb(edit self, middle: Spot, grain: F64, length: F64, breadth: F64) {
  strands = (breadth / 1.5).to_int_clamped(2, 100)
  for strand in 0..strands {
    place = 2.0 * (F64(strand) + 0.5) / F64(strands) - 1.0
    center = middle + toward(grain + 90.0) * (place * breadth / 2.0)
    reach = length / 2.0 * (1.0 - 0.7 * place * place).sqrt() * @between(0.85, 1.0)
    half = toward(grain) * (if strand % 2 == 0 { reach } else { -reach })
    for stop in [-1.0, -0.5, 0.0, 0.5, 1.0] {
      @travel_to(kept_inside(center + half * stop, 5.0), radius: 0.9, sway: 0.08)
    }
  }
}

// Tight loops, all within about `spread` of `middle`.
pub fn Pen.snarl(edit self, middle: Spot, spread: F64, length: F64) {
  @travel_to(middle, radius: 2.0, sway: 0.4)
  goal = @laid() + length
  while @laid() < goal {
    offset = toward(@between(0.0, 360.0)) * (spread * @between(0.2, 1.0).sqrt())
    @travel_to(kept_inside(middle + offset, 5.0), radius: @between(0.7, 1.4), sway: 0.3)
  }
}

fn Pen.laid(self) -> F64 { F64(@points.size) * step_length }

// Paths between random spots crowd the middle, so the spots themselves favor the edges.
fn Pen.anywhere(edit self) -> Spot {
  (across, down) = (@between(0.0, pi).cos(), @between(0.0, pi).cos())
  kept_inside(
    Spot { x: cloth_size.x * (0.5 + 0.43 * across), y: cloth_size.y * (0.5 + 0.39 * down) },
    6.0,
  )
}

// The best of a few random spots, by how far along the grain it is, and how little across it.
fn Pen.somewhere_along(edit self, grain: F64) -> Spot {
  var best = @at, best_merit = -F64.infinity()
  along = toward(grain)
  for _ in 0..4 {
    spot = @anywhere()
    way = spot - @at
    merit =
      (way.x * along.x + way.y * along.y).abs() - 2.0 * (way.x * along.y - way.y * along.x).abs()
    if merit > best_merit { (best, best_merit) = (spot, merit) }
  }

  best
}

// The pen stops once it's within its turning radius of the target. It could circle a closer target
// forever.
fn Pen.travel_to(edit self, target: Spot, radius: F64, sway: F64) {
  (phase, pace) = (@between(0.0, tau), @between(0.06, 0.16))
  for step in 0..400 {
    @step_toward(target, radius, sway * (phase + pace * F64(step)).sin())
    if @at.distance_to(target) < radius * 1.2 { return }
  }
}

fn Pen.step_toward(edit self, target: Spot, radius: F64, drift: F64) {
  wanted = (target.y - @at.y).atan2(target.x - @at.x) + drift
  error = (wanted - @heading + pi).floor_mod(tau) - pi
  @step(error.clamp(-1.0, 1.0) * step_length / radius)
}

// One loose loop, if there's room for it.
fn Pen.curl(edit self) {
  radius = @between(1.2, 2.4)
  if @at != kept_inside(@at, 3.0 + 2.0 * radius) { return }
  turn = step_length / radius * (if @rng.chance(0.5) { 1.0 } else { -1.0 })
  for _ in 0..(tau / turn.abs()).to_int_clamped(0, 100) { @step(turn) }
}

fn Pen.step(edit self, turn: F64) {
  @bend += (turn - @bend) * 0.6
  @heading += @bend
  ahead = @at + Spot { x: @heading.cos(), y: @heading.sin() } * step_length
  @at = kept_inside(ahead, F64(hem) / F64(centimeter))
  @points.push(Point { x: to_units(@at.x, cloth.width), y: to_units(@at.y, cloth.height) })
}

fn kept_inside(spot: Spot, margin: F64) -> Spot {
  Spot {
    x: spot.x.clamp(margin, cloth_size.x - margin),
    y: spot.y.clamp(margin, cloth_size.y - margin),
  }
}

fn to_units(centimeters: F64, edge: Int) -> Int {
  (centimeters * F64(centimeter)).round().to_int_clamped(hem, edge - hem)
}
