// Draws the player's marks on the cloth: chalk lines for the grain, and a pin for the knot.
import ../rules/angle { Angle }
import ../rules/geometry { Point }
import ../rules/thread
import ./brush { Brush }
import ./layout { Place }

pub fn draw_chalk(brush: Brush, grain: Angle) {
  (along, across) = (layout.heading(F64(grain)), layout.heading(F64(grain + 90)))
  brush.inside(layout.patchwork, () => brush.stitched(16.0, 9.0, () => {
    for line in -4..=4 {
      middle = layout.patchwork.middle() + across * (F64(line) * 96.0)
      brush.line(middle - along * 450.0, middle + along * 450.0, "rgb(150 240 225 / 0.55)", 2.0)
    }
  }))
}

pub fn draw_pin(brush: Brush, knot: Point) {
  point = layout.place_of(knot)
  head = point + Place { x: 13.0, y: -30.0 }
  brush.ring(point, layout.span(thread.knot_radius), "#3fc9b7", 2.0)
  brush.line(point, point + Place { x: 26.0, y: 8.0 }, "rgb(0 0 0 / 0.3)", 3.0)
  brush.line(point, head, "#20302f", 4.0)
  brush.line(point, head, "#e9eef2", 2.0)
  brush.disc(head, 10.5, "#0c3a36")
  brush.disc(head, 9.0, "#25b3a1")
  brush.disc(head + Place { x: -3.0, y: -3.0 }, 2.8, "rgb(255 255 255 / 0.8)")
}
