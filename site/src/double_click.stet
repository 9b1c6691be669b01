// A double click's first press may close a dialog or end a stage. Its second then lands on
// something that the player never aimed at. Stet drops that press for a button, and this does for
// the canvas.
import browser
import ./game { Stage }
import ./rules/puzzle { Puzzle }
import ./views/guessing
import ./views/masthead { Opened }

// What decides which controls are on the page.
data Showing { puzzle: Puzzle, stage: Stage, is_unwinding: Bool, is_asking: Bool, opened: Opened }

live showing = Showing {
  puzzle: game.round.puzzle,
  stage: game.stage,
  is_unwinding: game.ending.is_running,
  is_asking: guessing.is_asking,
  opened: masthead.opened,
}

// `meant_for` is what was showing at the first of a quick run of presses.
data Press { x: F64, y: F64, time: F64, meant_for: Showing }

// The presses of one run are this close, in milliseconds and in pixels.
const longest_pause = 500.0
const widest_slip = 30.0

var latest: Press? = none

// This listener hears a press before any handler does.
pub fn ignore_strays(page: HTMLElement) {
  page.on_pointerdown(event => {
    (x, y, time) = (event.client_x, event.client_y, event.time_stamp)
    meant_for = match @latest {
      some(last) if last.is_just_before(x, y, time) => last.meant_for
      else => @showing
    }

    @latest = Press { x, y, time, meant_for }
    if meant_for != @showing { event.stop_propagation() }
  }, capture: true)
}

fn Press.is_just_before(self, x: F64, y: F64, time: F64) -> Bool {
  time - @time < longest_pause and (x - @x).hypot(y - @y) < widest_slip
}
