// Puts the whole picture together.
import browser
import ../rules/cloth
import ./brush { Brush }
import ./layout
import ./quilt

// `shown_width` is the canvas's width on the page, in CSS pixels.
pub fn draw(canvas: HTMLCanvasElement, shown_width: F64) {
  brush = fresh_brush(canvas, shown_width) else return
  quilt.draw_border(brush)
  for patch in cloth.patches { quilt.draw_unknown(brush, patch) }
  quilt.draw_seams(brush)
}

// Wipes the canvas, and gives it one pixel for each of the screen's.
fn fresh_brush(canvas: HTMLCanvasElement, shown_width: F64) -> Brush? {
  if shown_width < 1.0 { return none }
  pen = try canvas.get_context("2d")
  zoom = shown_width * window.device_pixel_ratio / layout.width
  (width, height) = (
    (layout.width * zoom).round().to_int_clamped(),
    (layout.height * zoom).round().to_int_clamped(),
  )
  if canvas.width != width or canvas.height != height {
    canvas.width = width
    canvas.height = height
  }

  pen.set_transform(zoom, 0, 0, zoom, 0, 0)
  pen.clear_rect(0, 0, layout.width + 1.0, layout.height + 1.0)
  pen.line_cap = :round
  pen.line_join = :round
  Brush { pen, text_scale: (600.0 / shown_width).clamp(1.0, 1.6) }
}
