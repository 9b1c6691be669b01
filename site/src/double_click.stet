// A double click's first press may close a dialog, end a stage or shift the page. Its second then
// lands on something that the player never aimed at, so that stray press is ignored. No control has
// a guard of its own.
import browser
import ./game { Stage }
import ./rules/puzzle { Puzzle }
import ./views/guessing
import ./views/masthead { Opened }

// What decides the meaning of a press at some place in the window.
data Showing {
  // This shows most changes, but only at the very place of the first press.
  control: browser.Element?,

  // The canvas is always the same control, whichever thread it shows, and whether it throws or
  // pins.
  puzzle: Puzzle,
  stage: Stage,

  // A first press may be on no control, and a second slip onto one that has just come up beside it.
  // That happens when the result follows the unwinding, or when a dialog goes. The question about
  // leaving a day needs no field, since it comes up over the list and they both go together.
  is_unwinding: Bool,
  opened: Opened,
  is_asking_about_ribbon: Bool,
}

fn showing_at(x: F64, y: F64) -> Showing {
  Showing {
    control: document.element_from_point(x, y)?.closest("button, input, canvas"),
    puzzle: game.round.puzzle,
    stage: game.stage,
    is_unwinding: game.ending.is_running,
    opened: masthead.opened,
    is_asking_about_ribbon: guessing.is_asking,
  }
}

// This goes by the page's clock, since a page test doesn't simulate an event's own time stamp.
data Press { x: F64, y: F64, time: MonotonicTime, meant_for: Showing }

// The presses of a double click are this close, in time and in pixels.
const longest_pause = 500ms
const widest_slip = 30.0

// The latest press that counted, and whether one that came after it is being ignored.
var counted: Press? = none
var is_stray = false

// The listeners that capture hear each part of a press before any handler does.
pub fn ignore_strays() {
  document.on_pointerdown(event => judge(event), capture: true)
  document.on_click(
    event => if (@is_stray and is_by_pointer(event)) or is_second_click_on_cut(event) {
      event.stop_propagation()
    },
    capture: true,
  )

  // The browser moves a slider by itself. A touch anywhere else may still scroll the page.
  document.on_mousedown(event => if @is_stray { event.prevent_default() }, capture: true)
  document.on_touchstart(
    event => if @is_stray and event.target?.as<HTMLInputElement>() is not none {
      event.prevent_default()
    },
    capture: true,
    passive: false,
  )

  // The pause begins once a click has been answered, however long that took. A swipe has none.
  window.on_click(event => if is_by_pointer(event) { restart_pause() })
  window.on_pointercancel(_ => @counted = none)
}

fn judge(event: browser.PointerEvent) {
  (x, y) = (event.client_x, event.client_y)
  @is_stray = @counted is some(last)
    and Clock.monotonic() - last.time < longest_pause
    and (x - last.x).hypot(y - last.y) < widest_slip
    and last.meant_for != showing_at(last.x, last.y)

  if not @is_stray {
    @counted = Press { x, y, time: Clock.monotonic(), meant_for: showing_at(x, y) }
    return
  }

  event.stop_propagation()

  // Someone who's clicking away at the cloth as the handfuls run out has to pause before they pin.
  if event.target?.as<HTMLCanvasElement>() is not none { restart_pause() }
}

fn restart_pause() {
  if edit @counted is some(last) { last.time = Clock.monotonic() }
}

// A cut can't be undone, so it takes a click of its own even if nothing has changed, as when the
// first half of a double click just missed the button. This goes by the system's count of clicks.
fn is_second_click_on_cut(click: UIEvent) -> Bool {
  click.detail > 1 and click.target?.as<browser.Element>()?.closest("#cut") is not none
}

fn is_by_pointer(click: UIEvent) -> Bool { click.detail > 0 }
