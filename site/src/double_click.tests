import test_tabs { BrowserTab, css, wait }
import ./playing { canvas, guess, middle_of, open_game, point, scatter_all_over, text_of, throw }
import ./rules/puzzle { Kind }

with test_tabs

test "a double click on a thread in the list starts it with all of its handfuls" {
  tab = open_game()
  tab.click("Threads")
  tab.double_click(css(".threads strong", text: "A thimbleful"))
  expect text_of(tab, "#handfuls") == "3 handfuls left"
}

test "a double click that throws the last handful leaves the pin where it was" {
  tab = open_game(kind: :thimble)
  tab.click("Make your guess")
  throw(tab, "B2", "B2")
  tab.click("Scatter more")
  scatter_all_over(tab, 2)
  point(tab, middle_of("E4"))
  tab.double_click(canvas)
  expect text_of(tab, "#pin") == "Pinned in B2"
}

// Each way to be shown something else: the clicks that lead up to it, and then its own.
const changes: List<List<Text>> = [
  ["Threads"],
  ["Ledger"],
  ["How it works"],
  ["Threads", "Close"],
  ["Ledger", "Close"],
  ["How it works", "Back to the cloth"],
  ["Make your guess"],
  ["Make your guess", "Scatter more"],
]

const changes_after_cut: List<List<Text>> = [
  ["Skip to the result"],
  ["Skip to the result", "Another like this"],
  ["Skip to the result", "Next: Combed"],
  ["Skip to the result", "Threads", "Close"],
]

fn choices() -> List<List<Text>> {
  Kind.all.map(kind => ["Threads", css(".threads strong", text: kind.title)])
}

// Where the game stands after these clicks, if the last is a single or a double one.
fn standing_after(tab: BrowserTab, clicks: [Text], is_cut: Bool, is_double: Bool) -> Text {
  tab.visit("/?kind=skein&thread=1")
  wait(200ms)
  if is_cut { guess(tab, 140, 170, "C3") }
  for i, target in clicks {
    wait(600ms)
    if is_double and i == clicks.size - 1 { tab.double_click(target) } else { tab.click(target) }
  }

  tab.texts(css(":is(.label, .step, dialog) h2, .lessons, #handfuls, .guesses")).join(" | ")
}

test "wherever a click shows something else, a double click does no more than it" {
  set_time_limit(4m)
  (width, height) = each((1280, 800), (390, 800))
  tab = open_game()
  tab.resize(width, height)
  var differing = List<Text>()
  for (all, is_cut) in [(changes + choices(), false), (changes_after_cut, true)] {
    for clicks in all {
      once = standing_after(tab, clicks, is_cut, false)
      twice = standing_after(tab, clicks, is_cut, true)
      if twice != once { differing.push("{clicks.join(", ")} gave {twice}") }
    }
  }

  expect differing == []
}

test "two quick clicks on a patch, or on Scatter all over, throw two handfuls" {
  tab = open_game()
  point(tab, middle_of("B2"))
  tab.double_click(canvas)
  expect text_of(tab, "#handfuls") == "10 handfuls left"
  tab.double_click("Scatter all over")
  expect text_of(tab, "#handfuls") == "8 handfuls left"
}

test "a later click in the same place counts, and so does a quick one somewhere else" {
  tab = open_game(kind: :thimble)
  for _ in 0..3 { throw(tab, "E4", "E4") }
  is_later = each(false, true)
  if is_later { wait(600ms) }
  name = if is_later { "E4" } else { "D4" }
  throw(tab, name, name)
  expect text_of(tab, "#pin") == "Pinned in {name}"
}
