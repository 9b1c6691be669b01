// Every word and number on the canvas goes through this port. A canvas keeps only pixels, so this
// is where a test can read them.
import browser
import ./layout { Place }

pub port Lettering {
  // Clears the whole picture, and so all that was written on it.
  wipe(pen: CanvasRenderingContext2D)

  write(pen: CanvasRenderingContext2D, text: Str, at: Place)
}

pub data Ink {}

pub Ink is Lettering {
  fn wipe(self, pen: CanvasRenderingContext2D) {
    pen.clear_rect(0, 0, layout.width + 1.0, layout.height + 1.0)
  }

  fn write(self, pen: CanvasRenderingContext2D, text: Str, at: Place) {
    pen.fill_text(text, at.x, at.y)
  }
}
