import test_tabs { css }
import ../playing { choose, guess, list_entry, open_game, text_of, throw }
import ../playing_days { at_start, standing }

with test_tabs

test "choosing a thread mid-round warns first, and then starts afresh" {
  tab = open_game()
  throw(tab, "A1", "A1")
  tab.click("Threads")
  expect tab.has_text(css("dialog"), "sweeps away the needles")
  tab.click(list_entry("A thimbleful"))
  expect text_of(tab, ".label h2, #handfuls") == "A thimbleful | 3 handfuls left"
  expect tab.count(css("dialog")) == 0 and not tab.address().contains("thread=")
}

test "a new thread can be started while the last is still unwinding" {
  tab = open_game()
  guess(tab, 140, 170, "C3")
  choose(tab, "Three knots")
  expect text_of(tab, ".step h2, #handfuls") == "Scatter needles | 10 handfuls left"
}

test "the list ends with a day's work, which starts a day at random" {
  tab = open_game()
  var numbers = Set<Text>()
  for _ in 0..2 {
    tab.click("Threads")
    expect tab.texts(css(".threads strong"))[6..] == ["A day's work"]
    tab.click(list_entry("A day's work"))
    expect standing(tab) == at_start and tab.count(css("dialog")) == 0
    numbers.add(text_of(tab, ".label span"))
  }

  expect numbers.size == 2
}
