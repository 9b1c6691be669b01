import test_tabs { BrowserTab, css }
import ./drawing/layout { Place }
import ./playing { canvas, open_game, tape_x, text_of }
import ./rules/helpers { readings_of }

with test_tabs

test "the arrows aim, Shift widens, and Enter scatters once even if it's held" {
  tab = open_game()
  tab.focus(canvas)
  for key in ["right", "up", "right", "down", "shift+right", "shift+down"] { tab.press(key) }
  expect text_of(tab, "#news") == "Aiming at B2 to C3."

  tab.key_down("enter")
  tab.key_repeat("enter")
  tab.key_up("enter")
  expect text_of(tab, "#handfuls") == "11 handfuls left"

  readings = readings_of([("B2", "C3", :any_way)])
  counts = readings.map(it => "{it.crossings}").join(", ")
  expect text_of(tab, "#news") == "The last handful counted {counts}. Aiming at B2 to C3."
}

test "the arrows move the pin, which stays on the cloth" {
  tab = open_game()
  tab.click("Make your guess")
  tab.focus(canvas)
  tab.press("left")
  expect text_of(tab, "#pin") == "Pinned in D3"
  for _ in 0..7 { tab.press("shift+up") }
  expect text_of(tab, "#pin") == "Pinned in D1"
  tab.type("Length of the ribbon", "100000")
  tab.press_in("Cut the ribbon", "enter")
  expect tab.is_focused("Skip to the result")
}

test "at every stage and in every dialog, whatever has a tooltip can take the focus" {
  tab = open_game()
  playing.scatter_all_over(tab, 5)
  expect tab.count(css("[data-tip]")) > 0
  unreachable = css("[data-tip]:not(button, input, [tabindex='0'])")
  for button in ["Threads", "Close", "Ledger", "Close", "How it works", "Back to the cloth"] {
    tab.click(button)
    expect tab.count(unreachable) == 0
  }

  tab.click("Make your guess")
  expect tab.count(unreachable) == 0
  playing.guess(tab, 140, 170, "C3")
  expect tab.count(unreachable) == 0
  tab.click("Skip to the result")
  expect tab.count(unreachable) == 0
}

// Presses Tab, or Shift and Tab, until the target has the focus.
fn reach(tab: BrowserTab, target: Str, key: Str) {
  for _ in 0..12 {
    if tab.is_focused(target) { return }
    tab.press(key)
  }

  panic("{key} didn't reach {target}")
}

test "a whole day can be played by keys alone" {
  set_time_limit(3m)
  tab = open_game()
  reach(tab, "Threads", "tab")
  tab.press("enter")
  reach(tab, css(".threads button", showing: "A day's work"), "tab")
  tab.press("enter")
  for place in 0..6 {
    reach(tab, canvas, if place == 0 { "tab" } else { "shift+tab" })
    for key in ["right", "enter"] { tab.press(key) }
    reach(tab, "Make your guess", "tab")
    tab.press("enter")
    reach(tab, canvas, "shift+tab")
    tab.press("left")
    reach(tab, "Length of the ribbon", "tab")
    tab.press("right")
    reach(tab, "Cut the ribbon", "tab")
    tab.press("enter")

    // The ribbon is 0.1 m long, so it's questioned if the needles found much thread.
    if tab.is_visible("Measure again") {
      reach(tab, "Cut anyway", "tab")
      tab.press("enter")
    }

    expect tab.is_focused("Skip to the result")
    tab.press("enter")
    reach(tab, css(".sheet footer button"), "tab")
    tab.press("enter")
  }

  expect text_of(tab, "#unspent") == "24 handfuls unspent."
  reach(tab, "Copy a link to this day", "tab")
  tab.press("enter")
  expect (tab.copied() else "").contains("?day=")
  reach(tab, "Another day", "shift+tab")
  tab.press("enter")
  expect text_of(tab, "#place") == "Thread 1 of 6"
}

test "a click on the tape pulls the ribbon but throws nothing, and Space aims before it scatters" {
  tab = open_game(number: 2)
  on_tape = Place { x: tape_x(14.0), y: 615.0 }
  playing.drag(tab, on_tape, on_tape)
  expect text_of(tab, ".step h2, #handfuls") == "Scatter needles | 12 handfuls left"

  tab.hover(css("h1"))
  tab.press_in(canvas, "space")
  expect text_of(tab, "#news, #handfuls") == "Aiming at A1. | 12 handfuls left"
  tab.press("space")
  expect text_of(tab, "#news, #handfuls")
    == "The last handful counted 1, 1, 1, 0, 0, 3, 0, 0, 0, 6, 1, 0. Aiming at A1. | 11 handfuls left"
  tab.click("Make your guess")
  expect text_of(tab, "#ribbon") == "14.0 m"
}
