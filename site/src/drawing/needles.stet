// Draws the needles, as they fall and once they've landed.
import browser
import math
import ../rules/handful
import ../rules/needle { Needle, Reading }
import ./brush { Brush }
import ./layout { Place }

// The needles of a handful leave the hand one after another. These are all in seconds.
const between_needles = 0.035
const falling_time = 0.3
const flash_time = 0.4
pub const throw_time = between_needles * F64(handful.size) + falling_time + flash_time

pub fn landing_time(turn: Int) -> F64 { between_needles * F64(turn) + falling_time }

// Only the last handful can still be in the air.
pub fn landed_count(count: Int, since_throw: F64) -> Int {
  in_the_air = List.filled_by(handful.size, landing_time).count(time => time > since_throw)
  max(count - in_the_air, 0)
}

// The color of a needle's glow, as red, green and blue.
table glow(crossings: Int) -> Str {
  0      => "132 148 178"
  1      => "255 240 190"
  2      => "255 214 102"
  3..=4  => "255 166 66"
  5..=7  => "255 116 92"
  8..=14 => "255 120 200"
  else   => "226 190 255"
}

pub fn draw_glowing(brush: Brush, readings: [Reading], since_throw: F64) {
  first_new = readings.size - handful.size
  landed = landed_count(readings.size, since_throw)
  for i, reading in readings[..landed] {
    age = if i < first_new { flash_time } else { since_throw - landing_time(i - first_new) }
    draw_halo(brush, reading, max(1.0 - age / flash_time, 0.0))
  }

  for reading in readings[..landed] {
    draw_steel(brush, reading.needle, "rgb({glow(reading.crossings)})")
  }

  // Where two numbers overlap, the higher one matters more.
  for reading in readings[..landed].sorted_by(it => it.crossings) { draw_bead(brush, reading) }

  for i in landed..readings.size {
    height = (landing_time(i - first_new) - since_throw) / falling_time
    if height < 1.0 { draw_falling(brush, readings[i].needle, height) }
  }
}

fn draw_halo(brush: Brush, reading: Reading, flash: F64) {
  if reading.crossings == 0 { return }
  segment = reading.needle.segment()
  breadth = 5.0 + 4.0 * F64(reading.crossings).sqrt() + 12.0 * flash
  brush.pen.global_composite_operation = :lighter
  for share in [1.3, 1.0, 0.7, 0.4] {
    color = "rgb({glow(reading.crossings)} / {0.045 + 0.08 * flash})"
    brush.line(layout.place_of(segment.from), layout.place_of(segment.to), color, breadth * share)
  }

  brush.pen.global_composite_operation = :source_over
}

fn draw_bead(brush: Brush, reading: Reading) {
  middle = layout.place_of(reading.needle.middle)
  if reading.crossings == 0 {
    brush.disc(middle, 6.0 * brush.text_scale, "#111a30")
    brush.write("0", middle + Place { x: 0.0, y: 0.7 }, 11.0, "rgb({glow(0)})", is_figure: true)
  } else {
    radius = 7.5 + 0.3 * F64(min(reading.crossings, 12))
    brush.disc(middle, radius * brush.text_scale, "rgb({glow(reading.crossings)})")
    brush.write(
      "{reading.crossings}",
      middle + Place { x: 0.0, y: 0.7 },
      11.5,
      "#20140c",
      is_figure: true,
    )
  }
}

// `height` goes from 1 in the hand to 0 on the cloth. An aimed needle doesn't spin.
fn draw_falling(brush: Brush, falling: Needle, height: F64) {
  middle = layout.place_of(falling.middle) + Place { x: -14.0, y: -46.0 } * (height * height)
  spin = if falling.is_aimed { 0.0 } else { 80.0 * height }
  brush.faded(
    2.0 - 2.0 * height,
    () => draw_shape(brush, middle, F64(falling.angle) + spin, 1.0 + 0.7 * height, "#eef2fa"),
  )
}

pub fn draw_steel(brush: Brush, lying: Needle, color: Str) {
  draw_shape(brush, layout.place_of(lying.middle), F64(lying.angle), 1.0, color)
}

// A shaft that tapers to a point, with an open eye at the other end.
fn draw_shape(brush: Brush, middle: Place, degrees: F64, zoom: F64, color: Str) {
  half = layout.span(needle.length) / 2.0
  pen = brush.pen
  pen.save()
  pen.translate(middle.x, middle.y)
  pen.rotate(-degrees.to_radians())
  pen.scale(zoom, zoom)
  pen.fill_style = color
  pen.begin_path()
  pen.move_to(-half + 7.0, -1.1)
  pen.quadratic_curve_to(half - 6.0, -1.3, half, 0)
  pen.quadratic_curve_to(half - 6.0, 1.3, -half + 7.0, 1.1)
  pen.fill()
  pen.begin_path()
  pen.ellipse(-half + 4.0, 0, 3.6, 1.4, 0, 0, math.tau)
  brush.stroke(color, 0.9)
  pen.restore()
}

expect landed_count(24, 0.0) == 12
  and landed_count(24, throw_time) == 24
  and landed_count(0, 0.0) == 0
