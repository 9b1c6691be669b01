import test_tabs { css }
import ./playing { canvas, middle_of, open_game, point, scatter_all_over, text_of, throw }

with test_tabs

test "a double click on a thread in the list starts it with all of its handfuls" {
  tab = open_game()
  tab.click("Threads")
  tab.double_click(css(".threads strong", text: "A thimbleful"))
  expect text_of(tab, "#handfuls") == "3 handfuls left"
}

test "a double click that throws the last handful leaves the pin where it was" {
  tab = open_game(kind: :thimble)
  tab.click("Make your guess")
  throw(tab, "B2", "B2")
  tab.click("Scatter more")
  scatter_all_over(tab, 2)
  point(tab, middle_of("E4"))
  tab.double_click(canvas)
  expect text_of(tab, "#pin") == "Pinned in B2"
}
