// Puts the whole picture together.
import browser
import ../rules/cloth { Block }
import ../rules/draft { Draft }
import ../rules/estimate
import ../rules/handful { Fall }
import ../rules/needle { Reading }
import ../rules/survey { Survey }
import ./bench
import ./brush { Brush }
import ./layout
import ./marks
import ./needles
import ./quilt
import ./ribbon

// All that the picture shows. `since_throw` is in seconds.
pub data Scene {
  readings: List<Reading>,
  survey: Survey,
  since_throw: F64,
  aim: Block?,
  fall: Fall,
  draft: Draft,
  is_guessing: Bool,
}

// `shown_width` is the canvas's width on the page, in CSS pixels.
pub fn draw(canvas: HTMLCanvasElement, shown_width: F64, scene: Scene) {
  brush = fresh_brush(canvas, shown_width) else return
  bench.draw_tape(brush)
  bench.draw_estimate(brush, scene.survey)
  ribbon.draw_uncut(brush, scene.draft.ribbon, scene.is_guessing)
  draw_cloth(brush, scene)
  if scene.draft.knot is some(knot) { marks.draw_pin(brush, knot) }
}

fn draw_cloth(brush: Brush, scene: Scene) {
  landed = scene.readings[..needles.landed_count(scene.readings.size, scene.since_throw)]
  quilt.draw_border(brush)
  for patch in cloth.patches {
    match estimate.tally(landed, patch).rate() {
      some(rate) => quilt.draw_known(brush, patch, rate)
      none => quilt.draw_unknown(brush, patch)
    }

    if estimate.length_in(landed, patch) is some(length) { quilt.draw_share(brush, patch, length) }
  }

  quilt.draw_seams(brush)
  if scene.aim is some(block) { quilt.draw_aim(brush, block, scene.fall) }
  if scene.is_guessing { marks.draw_chalk(brush, scene.draft.grain) }
  needles.draw_glowing(brush, scene.readings, scene.since_throw)
}

// Wipes the canvas, and gives it one pixel for each of the screen's.
fn fresh_brush(canvas: HTMLCanvasElement, shown_width: F64) -> Brush? {
  if shown_width < 1.0 { return none }
  pen = try canvas.get_context("2d")
  zoom = shown_width * window.device_pixel_ratio / layout.width
  (width, height) = (
    (layout.width * zoom).round().to_int_clamped(),
    (layout.height * zoom).round().to_int_clamped(),
  )
  if canvas.width != width or canvas.height != height {
    canvas.width = width
    canvas.height = height
  }

  pen.set_transform(zoom, 0, 0, zoom, 0, 0)
  pen.clear_rect(0, 0, layout.width + 1.0, layout.height + 1.0)
  pen.line_cap = :round
  pen.line_join = :round
  Brush { pen, text_scale: (600.0 / shown_width).clamp(1.0, 1.6) }
}
