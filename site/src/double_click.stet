// A double click's first click may close a dialog or end a stage. Its second then lands on
// something that the player never aimed at, so the page doesn't hear it. A double tap is treated
// the same.
import browser
import ./game { Stage }
import ./rules/puzzle { Puzzle }
import ./views/masthead { Opened }

// What decides which controls are on the page.
data Showing { puzzle: Puzzle, stage: Stage, is_unwinding: Bool, opened: Opened }

live showing = Showing {
  puzzle: game.round.puzzle,
  stage: game.stage,
  is_unwinding: game.ending.is_running,
  opened: masthead.opened,
}

// `meant_for` is what was showing at the first of a quick run of presses.
data Press { x: F64, y: F64, time: F64, meant_for: Showing }

// The presses of one run are this close, in milliseconds and in pixels.
const longest_pause = 500.0
const widest_slip = 30.0

var latest: Press? = none
var is_stray = false

// These listeners hear an event before any handler does.
pub fn ignore_strays(page: HTMLElement) {
  page.on_pointerdown(event => {
    note_press(event.client_x, event.client_y, event.time_stamp)
    if @is_stray { swallow(event) }
  }, capture: true)

  // A key's click has no press, and its count is 0.
  page.on_click(event => if @is_stray and event.detail > 0 { swallow(event) }, capture: true)
}

fn note_press(x: F64, y: F64, time: F64) {
  meant_for = match @latest {
    some(last)
      if time - last.time < longest_pause and (x - last.x).hypot(y - last.y) < widest_slip =>
        last.meant_for
    else => @showing
  }

  @is_stray = meant_for != @showing
  @latest = Press { x, y, time, meant_for }
}

fn swallow(event: Event) {
  event.stop_propagation()
  event.prevent_default()
}
