// Puts the whole picture together.
import browser
import ../rules/cloth { Block }
import ../rules/draft { Draft }
import ../rules/estimate
import ../rules/handful { Fall }
import ../rules/needle { Reading }
import ../rules/outcome { Outcome }
import ../rules/survey { Survey }
import ./bench
import ./brush { Brush }
import ./layout { Area }
import ./lettering { Lettering }
import ./linen
import ./marks
import ./needles
import ./quilt
import ./ribbon
import ./timeline { Act }

// All that the picture shows. The times are in seconds.
pub data Scene {
  readings: List<Reading>,
  survey: Survey,
  since_throw: F64,
  since_cut: F64,
  aim: Block?,
  fall: Fall,
  draft: Draft,
  is_guessing: Bool,
}

// `shown_width` is the canvas's width on the page, in CSS pixels. There's no `ending` until the
// ribbon has been cut, so the thread can't be drawn before then.
pub fn draw(canvas: HTMLCanvasElement, shown_width: F64, scene: Scene, ending: Outcome?) {
  brush = fresh_brush(canvas, shown_width) else return
  bench.draw_tape(brush)
  bench.draw_estimate(brush, scene.survey)
  if ending is some(outcome) {
    draw_ending(brush, scene, outcome)
  } else {
    ribbon.draw_uncut(brush, scene.draft.ribbon, scene.is_guessing)
    draw_cloth(brush, scene)
    if scene.draft.knot is some(knot) { marks.draw_pin(brush, knot) }
  }
}

fn draw_ending(brush: Brush, scene: Scene, ending: Outcome) {
  unwound = Act.unwinding.progress(scene.since_cut)
  linen.draw_sheet(brush, scene.survey.unknown)
  quilt.draw_names(brush, "#8a7b60")
  linen.draw_thread(brush, ending.thread.pieces, unwound)
  linen.draw_needles(brush, ending.needles)
  brush.faded(Act.marking.progress(scene.since_cut), () => linen.draw_answers(brush, ending))
  draw_rolling_cloth(brush, scene, Act.rolling.progress(scene.since_cut))
  marks.draw_pin(brush, ending.guess.knot)
  ribbon.draw_cut(brush, ending.guess.ribbon, Act.snipping.progress(scene.since_cut))
  linen.draw_unwinding(brush, ending, unwound)
}

fn draw_rolling_cloth(brush: Brush, scene: Scene, rolled: F64) {
  if rolled == 1.0 { return }
  x = (layout.width + 45.0) * rolled
  brush.inside(
    Area { x, y: 0.0, width: layout.width, height: layout.height },
    () => draw_cloth(brush, scene),
  )
  if x > layout.quilt.x { quilt.draw_roll(brush, x, 8.0 + 22.0 * rolled) }
}

fn draw_cloth(brush: Brush, scene: Scene) {
  landed = scene.readings[..needles.landed_count(scene.readings.size, scene.since_throw)]
  quilt.draw_border(brush)
  quilt.draw_names(brush, "#9fb0d0")
  for patch in cloth.patches {
    match estimate.tally(landed, patch).rate() {
      some(rate) => quilt.draw_known(brush, patch, rate)
      none => quilt.draw_unknown(brush, patch)
    }

    if estimate.length_in(landed, patch) is some(length) { quilt.draw_share(brush, patch, length) }
  }

  quilt.draw_seams(brush)
  if scene.aim is some(block) { quilt.draw_aim(brush, block, scene.fall) }
  if scene.is_guessing { marks.draw_chalk(brush, scene.draft.grain) }
  needles.draw_glowing(brush, scene.readings, scene.since_throw)
}

// Wipes the canvas, and gives it one pixel for each of the screen's.
fn fresh_brush(canvas: HTMLCanvasElement, shown_width: F64) -> Brush? {
  if shown_width < 1.0 { return none }
  pen = try canvas.get_context("2d")
  zoom = shown_width * window.device_pixel_ratio / layout.width
  (width, height) = (
    (layout.width * zoom).round().to_int_clamped(),
    (layout.height * zoom).round().to_int_clamped(),
  )
  if canvas.width != width or canvas.height != height {
    canvas.width = width
    canvas.height = height
  }

  pen.set_transform(zoom, 0, 0, zoom, 0, 0)
  Lettering.wipe(pen)
  pen.line_cap = :round
  pen.line_join = :round
  Brush { pen, text_scale: (600.0 / shown_width).clamp(1.0, 1.6) }
}
