// Draws the measuring bench under the cloth. It's at a much smaller scale than the cloth.
import browser
import ../rules/geometry { meter }
import ../rules/round { Ribbon, ribbon_step, tape_length }
import ../rules/survey { Survey }
import ../words
import ./brush { Brush }
import ./layout { Area, Place }

const zero_x = 62.0
const meter_width = 29.0

pub const tape = Area {
  x: zero_x - 12.0,
  y: 604.0,
  width: meter_width * F64(tape_length / meter) + 27.0,
  height: 28.0,
}

// A length that's beyond the tape is drawn at its end.
pub fn x_of(length: Int) -> F64 {
  zero_x + meter_width * F64(length.clamp(0, tape_length)) / F64(meter)
}

// The length at a place along the tape, to the nearest step of the ribbon.
pub fn length_at(x: F64) -> Ribbon {
  steps = ((x - zero_x) / meter_width * F64(meter / ribbon_step)).round()
  steps.to_int_clamped(0, tape_length / ribbon_step) * ribbon_step
}

pub fn has(place: Place) -> Bool { place.y > layout.quilt.bottom() + 10.0 }

// Writes at the start of a length, or just after its end if it's too short for that.
pub fn write_label(brush: Brush, text: Str, length: Int, y: F64, color: Str) {
  has_room = x_of(length) - zero_x > 130.0 * brush.text_scale
  x = if has_room { zero_x + 8.0 } else { x_of(length) + 19.0 }
  brush.write(text, Place { x, y }, 14.5, color, align: :left)
}

pub fn draw_tape(brush: Brush) {
  brush.fill(Area { ..tape, y: tape.y + 2.0 }, "rgb(0 0 0 / 0.35)", radius: 3.0)
  brush.fill(tape, "#e9cf86", radius: 3.0)
  brush.fill(Area { ..tape, width: 5.0 }, "#a9adb5", radius: 2.0)
  label_gap = if brush.is_small() { 5 * meter } else { meter }
  for length in 0..=tape_length by meter / 4 {
    (x, tick) = (x_of(length), if length % meter == 0 { 9.0 } else { 4.0 })
    brush.line(
      Place { x, y: tape.bottom() - tick },
      Place { x, y: tape.bottom() - 0.5 },
      "#4a3716",
      0.9,
    )
    if length % label_gap == 0 {
      color = if length % (5 * meter) == 0 { "#a5281d" } else { "#4a3716" }
      brush.write("{length / meter}", Place { x, y: tape.y + 11.0 }, 11.5, color)
    }
  }
}

// A pointer above the tape at the needles' estimate, on a bar that spans its margin.
pub fn draw_estimate(brush: Brush, survey: Survey) {
  length = survey.length else return
  (x, y) = (x_of(length), tape.y - 6.0)
  (low, high) = (x_of(length - survey.margin), x_of(length + survey.margin))
  brush.line(Place { x: low, y }, Place { x: high, y }, "rgb(255 214 102 / 0.45)", 5.0)
  brush.polygon(
    [Place { x: x - 6.0, y: y - 6.0 }, Place { x: x + 6.0, y: y - 6.0 }, Place { x, y: y + 6.0 }],
    "#ffd666",
  )

  rest = if survey.unknown.is_empty() { "" } else { " + unknown" }
  reach = 100.0 * brush.text_scale
  label_at = Place { x: x.clamp(reach, layout.width - reach), y: y - 18.0 }
  brush.write("needles say {words.meters(length)}{rest}", label_at, 14.0, "#ffd666")
}
