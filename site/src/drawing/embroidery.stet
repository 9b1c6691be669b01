// The white stitching on a patch that's still unknown.
import browser
import math { pi, tau }
import ./brush { Brush }
import ./layout { Area, Place }

// None of these is made of stripes, which could be mistaken for the thread's grain.
pub table Motif | is_staggered: Bool | gap: F64 {
  crosses       | false              | 0.0
  waves         | true               | 3.0
  rings         | false              | 3.0
  stars         | true               | 0.0
}

const floss = "rgb(232 238 250 / 0.34)"
const spacing = 22.0

pub fn draw(brush: Brush, area: Area, motif: Motif) {
  brush.inside(area, () => {
    brush.pen.begin_path()
    for row in -4..=4 {
      shift = if motif.is_staggered and row % 2 != 0 { 0.5 } else { 0.0 }
      for column in -4..=4 {
        offset = Place { x: F64(column) + shift, y: F64(row) } * spacing
        add_motif(brush, motif, area.middle() + offset)
      }
    }

    brush.stitched(3.0, motif.gap, () => brush.stroke(floss, 1.0))
  })
}

fn add_motif(brush: Brush, motif: Motif, at: Place) {
  match motif {
    :crosses => for degrees in [0.0, 90.0] { brush.add_spoke(at, degrees, 4.0) }
    :stars => for degrees in [30.0, 90.0, 150.0] { brush.add_spoke(at, degrees, 4.0) }
    :rings => add_arc(brush, at, 15.5, tau)
    :waves => for radius in [11.0, 6.0] { add_arc(brush, at, radius, pi) }
  }
}

fn add_arc(brush: Brush, middle: Place, radius: F64, sweep: F64) {
  brush.pen.move_to(middle.x - radius, middle.y)
  brush.pen.arc(middle.x, middle.y, radius, pi, pi + sweep)
}
