// The few kinds of mark that the picture is made of.
import browser
import math { tau }
import ./layout { Area, Place }
import ./lettering { Lettering }

// `text_scale` is over 1 when the picture is small, so that its words can still be read.
pub data Brush { pen: CanvasRenderingContext2D, text_scale: F64 }

const typeface = `"Iowan Old Style", "Palatino Linotype", Palatino, serif`

pub fn Brush.is_small(self) -> Bool { @text_scale > 1.2 }

pub fn Brush.fill(self, area: Area, color: Str, radius: F64 = 0.0) {
  @pen.fill_style = color
  @pen.begin_path()
  @pen.round_rect(area.x, area.y, area.width, area.height, radius)
  @pen.fill()
}

pub fn Brush.outline(self, area: Area, color: Str, width: F64, radius: F64 = 0.0) {
  @pen.begin_path()
  @pen.round_rect(area.x, area.y, area.width, area.height, radius)
  @stroke(color, width)
}

// Strokes the path that has been built so far.
pub fn Brush.stroke(self, color: Str, width: F64) {
  @pen.stroke_style = color
  @pen.line_width = width
  @pen.stroke()
}

pub fn Brush.add_line(self, from: Place, to: Place) {
  @pen.move_to(from.x, from.y)
  @pen.line_to(to.x, to.y)
}

pub fn Brush.add_spoke(self, middle: Place, degrees: F64, reach: F64) {
  @add_line(middle - layout.heading(degrees) * reach, middle + layout.heading(degrees) * reach)
}

pub fn Brush.line(self, from: Place, to: Place, color: Str, width: F64) {
  @pen.begin_path()
  @add_line(from, to)
  @stroke(color, width)
}

pub fn Brush.disc(self, middle: Place, radius: F64, color: Str) {
  @pen.fill_style = color
  @pen.begin_path()
  @pen.arc(middle.x, middle.y, radius, 0, tau)
  @pen.fill()
}

pub fn Brush.ring(self, middle: Place, radius: F64, color: Str, width: F64) {
  @pen.begin_path()
  @pen.arc(middle.x, middle.y, radius, 0, tau)
  @stroke(color, width)
}

pub fn Brush.polygon(self, corners: [Place], color: Str) {
  @pen.fill_style = color
  @pen.begin_path()
  for corner in corners { @pen.line_to(corner.x, corner.y) }
  @pen.fill()
}

pub fn Brush.write(
  self,
  text: Str,
  at: Place,
  size: F64,
  color: Str,
  align: CanvasTextAlign = :center,
  is_figure: Bool = false,
) {
  pixels = size * @text_scale
  @pen.font = if is_figure {
    "700 {pixels}px system-ui, sans-serif"
  } else {
    "{pixels}px {typeface}"
  }

  @pen.text_align = align
  @pen.text_baseline = :middle
  @pen.fill_style = color
  Lettering.write(@pen, text, at)
}

pub fn Brush.stitched(self, stitch: F64, gap: F64, draw: fn()) {
  @pen.set_line_dash([stitch, gap])
  draw()
  @pen.set_line_dash(List<F64>())
}

pub fn Brush.inside(self, area: Area, draw: fn()) {
  @pen.save()
  @pen.begin_path()
  @pen.rect(area.x, area.y, area.width, area.height)
  @pen.clip()
  draw()
  @pen.restore()
}

pub fn Brush.faded(self, opacity: F64, draw: fn()) {
  @pen.save()
  @pen.global_alpha = @pen.global_alpha * opacity.clamp(0.0, 1.0)
  draw()
  @pen.restore()
}
