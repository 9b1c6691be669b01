// Draws the ribbon, which the player pulls from a reel along the tape.
import browser
import ../rules/round { Ribbon }
import ../words
import ./bench
import ./brush { Brush }
import ./layout { Area, Place }

const reel = Place { x: 27.0, y: 654.0 }
const breadth = 20.0

pub fn draw_uncut(brush: Brush, length: Ribbon, is_inviting: Bool) {
  end = Place { ..reel, x: bench.x_of(length) }
  draw_satin(brush, reel.x, end.x)
  draw_reel(brush, length)
  brush.line(Place { ..end, y: bench.tape.bottom() - 10.0 }, end, "#17756d", 2.0)
  brush.disc(end, 12.0, "#f6eedd")
  for side in [-1.0, 1.0] {
    brush.polygon(
      [
        end + Place { x: 2.0 * side, y: -4.5 },
        end + Place { x: 8.0 * side, y: 0.0 },
        end + Place { x: 2.0 * side, y: 4.5 },
      ],
      "#17756d",
    )
  }

  if length > 0 {
    draw_label(brush, length)
  } else {
    color = if is_inviting { "#8fe3d6" } else { "#a8977f" }
    brush.write(
      "pull the ribbon to your guess of the length",
      end + Place { x: 22.0, y: 0.0 },
      15.0,
      color,
      align: :left,
    )
  }
}

// The scissors close as `snipped` goes from 0 to 1, and the reel takes back what's left.
pub fn draw_cut(brush: Brush, length: Ribbon, snipped: F64) {
  cut_x = bench.x_of(0)
  draw_satin(brush, reel.x, cut_x - 26.0 * max(snipped - 0.5, 0.0))
  draw_satin(brush, cut_x, bench.x_of(length))
  draw_reel(brush, length)
  draw_label(brush, length)
  opening = 24.0 * max(1.0 - 2.0 * snipped, 0.0) + 3.0
  brush.faded(
    5.0 * (1.0 - snipped),
    () => draw_scissors(brush, Place { x: cut_x, y: reel.y + 22.0 }, opening),
  )
}

fn draw_scissors(brush: Brush, pivot: Place, opening: F64) {
  for side in [-1.0, 1.0] {
    (along, across) = (layout.heading(90.0 + side * opening), layout.heading(side * opening))
    brush.polygon(
      [pivot + along * 52.0, pivot + across * 4.0, pivot - along * 14.0, pivot - across * 4.0],
      "#dfe4ea",
    )
    brush.ring(pivot - along * 21.0 + across * (side * 6.0), 7.5, "#e3b552", 3.0)
  }

  brush.disc(pivot, 2.0, "#5b6470")
}

fn draw_label(brush: Brush, length: Ribbon) {
  bench.write_label(brush, "ribbon {words.meters(length)}", length, reel.y, "#f0fffc")
}

fn draw_satin(brush: Brush, from: F64, to: F64) {
  strip = Area { x: from, y: reel.y - breadth / 2.0, width: to - from, height: breadth }
  brush.fill(Area { ..strip, y: strip.y + 2.5 }, "rgb(0 0 0 / 0.35)")
  brush.fill(strip, "#146a63")
  brush.fill(Area { ..strip, y: strip.y + 2.0, height: breadth - 4.0 }, "#1a857b")
  brush.fill(Area { ..strip, y: strip.y + 4.0, height: 4.0 }, "rgb(255 255 255 / 0.13)")
}

// The reel turns as the ribbon is pulled.
fn draw_reel(brush: Brush, length: Ribbon) {
  brush.disc(reel + Place { x: 0.0, y: 2.5 }, 20.0, "rgb(0 0 0 / 0.35)")
  brush.disc(reel, 20.0, "#146a63")
  brush.disc(reel, 15.0, "#c89b62")
  brush.disc(reel, 3.5, "#2b1d12")
  for spoke in 0..4 {
    brush.disc(
      reel + layout.heading(F64(spoke) * 90.0 - 3.0 * bench.x_of(length)) * 9.5,
      2.2,
      "#7d5a32",
    )
  }
}
