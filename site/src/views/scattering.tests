import test_tabs { BrowserTab, css }
import ../playing { open_game, scatter_all_over, throw }

with test_tabs

fn is_highlighted(tab: BrowserTab) -> Bool {
  tab.count(css("button.primary", text: "Make your guess")) == 1
}

test "Make your guess can always be pressed, and is highlighted after four scatters all over" {
  tab = open_game()
  for throws in 0..=5 {
    expect tab.is_enabled("Make your guess") and is_highlighted(tab) == (throws >= 4)
    scatter_all_over(tab, 1)
  }
}

test "one patch with a single needle keeps the highlight off, however many the others have" {
  tab = open_game()
  scatter_all_over(tab, 2)
  for (from, to) in [("A1", "F2"), ("A3", "E4"), ("F3", "F3")] { throw(tab, from, to) }
  expect not is_highlighted(tab)
  throw(tab, "F4", "F4")
  expect is_highlighted(tab)
}
