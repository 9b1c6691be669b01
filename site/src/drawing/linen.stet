// Draws what lies under the cloth: the thread on a sheet of linen, with the needles across it.
import browser
import ../rules/angle { Angle }
import ../rules/cloth { Patch }
import ../rules/geometry { Segment }
import ../rules/needle { Reading }
import ../rules/outcome { Crossed, Outcome }
import ../rules/thread
import ../words
import ./bench
import ./brush { Brush }
import ./layout { Place }
import ./needles

const scarlet = "#d22f27"
const laid_out_y = 684.0

// The patches that had no needles are shaded, to show what was missed.
pub fn draw_sheet(brush: Brush, unknown: [Patch]) {
  brush.fill(layout.quilt.grown(-2.0), "#f3ead6", radius: 9.0)
  for patch in cloth.patches {
    area = layout.patch_area(patch)
    if unknown.has(patch) { brush.fill(area, "#dcdcd8") }
    brush.outline(area, "#d9ccb0", 1.0)
  }
}

// `unwound` goes from 0 to 1. The thread leaves a faint print of where it lay.
pub fn draw_thread(brush: Brush, pieces: [Segment], unwound: F64) {
  gone = pieces_gone(pieces, unwound)
  trace(brush, pieces[..gone], "#dd7466", 1.3)
  trace(brush, pieces[gone..], scarlet, 2.2)
}

fn pieces_gone(pieces: [Segment], unwound: F64) -> Int {
  (unwound * F64(pieces.size)).to_int_clamped(0, pieces.size)
}

// A browser paints many short paths much faster than one long one that crosses itself.
fn trace(brush: Brush, pieces: [Segment], color: Str, width: F64) {
  for stretch in pieces.chunks(40) {
    start = layout.place_of(stretch[0].from)
    brush.pen.begin_path()
    brush.pen.move_to(start.x, start.y)
    for piece in stretch {
      to = layout.place_of(piece.to)
      brush.pen.line_to(to.x, to.y)
    }

    brush.stroke(color, width)
  }
}

// Each crossing gets a dot, so that anyone can count them and check the needle's number.
pub fn draw_needles(brush: Brush, crossed: [Crossed]) {
  for Crossed { reading, places } in crossed {
    needles.draw_steel(brush, reading.needle, if places.is_empty() { "#a9adb3" } else { "#4d607f" })
    segment = reading.needle.segment()
    (eye, tip) = (layout.place_of(segment.from), layout.place_of(segment.to))
    for place in places { brush.disc(eye + (tip - eye) * place, 2.3, "#16264a") }
  }

  // Where two numbers overlap, the higher one matters more.
  for reading in crossed.map(it => it.reading).sorted_by(it => it.crossings) {
    if reading.crossings > 0 { draw_count(brush, reading) }
  }
}

fn draw_count(brush: Brush, reading: Reading) {
  segment = reading.needle.segment()
  (eye, tip) = (layout.place_of(segment.from), layout.place_of(segment.to))
  beside_eye = eye + (eye - tip) * 0.11
  brush.disc(beside_eye, 6.5 * brush.text_scale, "rgb(243 234 214 / 0.8)")
  brush.write("{reading.crossings}", beside_eye, 10.0, "#24406e", is_figure: true)
}

// The thread that has been laid out beside the ribbon, and the loose part on its way there.
pub fn draw_unwinding(brush: Brush, ending: Outcome, unwound: F64) {
  if unwound == 0.0 { return }
  length = (F64(ending.truth.length) * unwound).round().to_int_clamped()
  (start, end) =
    (Place { x: bench.x_of(0), y: laid_out_y }, Place { x: bench.x_of(length), y: laid_out_y })
  if ending.thread.pieces.get(pieces_gone(ending.thread.pieces, unwound)) is some(piece) {
    from = layout.place_of(piece.from)
    brush.pen.begin_path()
    brush.pen.move_to(from.x, from.y)
    brush.pen.bezier_curve_to(from.x * 0.7, from.y * 0.5 + 300.0, -50.0, start.y, start.x, start.y)
    brush.stroke(scarlet, 2.2)
  }

  brush.line(start, end, scarlet, 4.0)
  brush.stitched(1.0, 4.0, () => brush.line(start, end, "#ff9d8a", 1.6))
  brush.line(end, Place { ..end, y: bench.tape.bottom() - 10.0 }, "rgb(255 120 100 / 0.8)", 1.2)
  bench.write_label(
    brush,
    "thread {words.exact_meters(length)}",
    length,
    laid_out_y + 17.0,
    "#ff9d8a",
  )
}

// The true grain and knot are in red, and the player's are in the ribbon's green.
pub fn draw_answers(brush: Brush, ending: Outcome) {
  draw_grain(brush, ending.guess.grain, "#17756d")
  draw_grain(brush, ending.truth.grain, "#8f1710")
  knot = layout.place_of(ending.truth.knot)
  radius = layout.span(thread.knot_radius)
  brush.ring(knot, radius, "#8f1710", 2.5)

  // 179° and 1° point opposite ways, so the usual ends would put one tag on top of the other.
  your_side = if (ending.guess.grain - ending.truth.grain).abs() > 170 { 1.0 } else { -1.0 }

  // The tags come after all of the lines, which would otherwise strike through their words.
  draw_tag(brush, "your grain", grain_end(ending.guess.grain, your_side), "#17756d")
  draw_tag(brush, "true grain", grain_end(ending.truth.grain, 1.0), "#8f1710")

  // The knot's tag keeps to the other side of it from the pin.
  side = if ending.guess.knot.y > ending.truth.knot.y + 100 { -1.0 } else { 1.0 }
  draw_tag(brush, "densest knot", knot + Place { x: 0.0, y: side * (radius + 13.0) }, "#8f1710")
}

fn draw_grain(brush: Brush, grain: Angle, color: Str) {
  (middle, along) = (layout.patchwork.middle(), layout.heading(F64(grain)))
  brush.inside(layout.patchwork, () => brush.stitched(14.0, 8.0, () => {
    brush.line(middle - along * 450.0, middle + along * 450.0, color, 2.2)
  }))
}

fn grain_end(grain: Angle, side: F64) -> Place {
  along = layout.heading(F64(grain))
  to_edge = min(330.0 / along.x.abs(), 240.0 / along.y.abs())
  layout.patchwork.middle() + along * (side * to_edge)
}

fn draw_tag(brush: Brush, text: Str, at: Place, color: Str) {
  (width, height) = ((6.2 * F64(text.size) + 14.0) * brush.text_scale, 20.0 * brush.text_scale)
  brush.fill(
    layout.Area { x: at.x - width / 2.0, y: at.y - height / 2.0, width, height },
    color,
    radius: 4.0,
  )
  brush.write(text, at, 13.5, "#fff8ea")
}
