import test_tabs { css }
import ./playing { canvas, open_game, text_of }
import ./rules/helpers { block }
import ./rules/puzzle { Puzzle }
import ./rules/round { Round }

with test_tabs

test "the arrows aim, Shift widens, and Enter scatters once even if it's held" {
  tab = open_game()
  tab.focus(canvas)
  for key in ["right", "up", "right", "down", "shift+right", "shift+down"] { tab.press(key) }
  expect text_of(tab, "#news") == "Aiming at B2 to C3."

  tab.key_down("enter")
  tab.key_repeat("enter")
  tab.key_up("enter")
  expect text_of(tab, "#handfuls") == "11 handfuls left"

  var round = Round(Puzzle { kind: :skein, number: 1 })
  _ = round.scatter(block("B2", "C3"), :any_way)
  counts = round.readings.map(it => "{it.crossings}").join(", ")
  expect text_of(tab, "#news") == "The last handful counted {counts}. Aiming at B2 to C3."
}

test "the arrows move the pin, which stays on the cloth" {
  tab = open_game()
  tab.click("Make your guess")
  tab.focus(canvas)
  tab.press("left")
  expect text_of(tab, "#pin") == "Pinned in D3"
  for _ in 0..7 { tab.press("shift+up") }
  expect text_of(tab, "#pin") == "Pinned in D1"
  tab.type("Length of the ribbon", "100000")
  tab.press_in("Cut the ribbon", "enter")
  expect tab.is_focused("Skip to the result")
}

test "at every stage and in every dialog, whatever has a tooltip can take the focus" {
  tab = open_game()
  playing.scatter_all_over(tab, 5)
  expect tab.count(css("[data-tip]")) > 0
  unreachable = css("[data-tip]:not(button, input, [tabindex='0'])")
  for button in ["Threads", "Close", "Ledger", "Close", "How it works", "Back to the cloth"] {
    tab.click(button)
    expect tab.count(unreachable) == 0
  }

  tab.click("Make your guess")
  expect tab.count(unreachable) == 0
  playing.guess(tab, 140, 170, "C3")
  expect tab.count(unreachable) == 0
  tab.click("Skip to the result")
  expect tab.count(unreachable) == 0
}
