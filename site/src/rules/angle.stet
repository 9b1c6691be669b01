// The direction of a needle or a grain, which is the same after half a turn.

// Degrees counterclockwise from level, so 90 is upright.
pub type Angle = Int where 0 <= it < 180

pub fn from_degrees(degrees: F64) -> Angle { degrees.round().to_int_clamped().floor_mod(180) }

// The smaller of the two angles between two directions.
pub fn between(first: Angle, second: Angle) -> Int {
  claim 0 <= result <= 90
  claim (first + result) % 180 == second or (second + result) % 180 == first

  gap = (first - second).abs()
  min(gap, 180 - gap)
}

// Directions can't be averaged as numbers, since 1° and 179° would give 90°. With their angles
// doubled they can be added as arrows, and two at right angles then cancel out.
pub data Lean { x: F64 = 0.0, y: F64 = 0.0 }
pub Lean is vector

pub fn lean(degrees: F64) -> Lean {
  doubled = (2.0 * degrees).to_radians()
  Lean { x: doubled.cos(), y: doubled.sin() }
}

pub fn Lean.strength(self) -> F64 { @x.hypot(@y) }
pub fn Lean.angle(self) -> Angle { from_degrees(@y.atan2(@x).to_degrees() / 2.0) }

expect between(5, 170) == 15
expect from_degrees(-30.2) == 150 and from_degrees(179.7) == 0
expect (lean(10.0) + lean(160.0)).angle() == 175
expect (lean(20.0) + lean(110.0)).strength() < 0.0001
