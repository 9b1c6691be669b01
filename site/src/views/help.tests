import test_tabs { BrowserTab, becomes_true, css }
import ../playing { open_game }

with test_tabs

test "the help's needles count more crossings as the wave tightens" {
  tab = open_game()
  tab.click("How it works")
  expect tab.texts(css(".sample text")) == ["0", "1", "4", "10"]
  tab.click("Back to the cloth")
  expect tab.count(css("dialog")) == 0
}

test "the help explains the trap of looking again only where it's bright" {
  tab = open_game()
  tab.click("How it works")
  expect tab.has_text(css("dialog"), "Looking again only where it's bright pulls the total down")
}

test "the help explains a day's work" {
  tab = open_game()
  tab.click("How it works")
  expect tab.texts(css(".explained dt")).last() == "A day's work 600 points"
  expect tab.has_text(css("dialog"), "The six share 30 handfuls")
}

test "the help mentions the question about a far-off ribbon, and what it goes by" {
  tab = open_game()
  tab.click("How it works")
  expect tab.has_text(css("dialog"), "The page asks before it cuts a ribbon that's under half of")
  expect tab.has_text(css("dialog"), "The question goes by your needles alone")
}

fn is_in_view(tab: BrowserTab, target: Str) -> Bool {
  (box, frame) = (tab.bounding_box(target), tab.bounding_box(css("dialog")))
  frame.y <= box.y and box.y + box.height <= frame.y + frame.height
}

test "the help opens at its heading every time, and keys alone read it to its end and close it" {
  set_time_limit(2m)
  (width, height) = each((375, 667), (844, 390), (1366, 650))
  tab = open_game()
  tab.resize(width, height)
  tab.click("How it works")
  expect is_in_view(tab, css("dialog h2"))
  tab.scroll_by(css("dialog"), 0.0, 5000.0)
  tab.click("Back to the cloth")

  tab.press_in("How it works", "enter")
  expect is_in_view(tab, css("dialog h2")) and not is_in_view(tab, "Back to the cloth")
  for _ in 0..5 { tab.press("pagedown") }
  expect becomes_true(5s, () => is_in_view(tab, "Back to the cloth"))
  tab.press("escape")
  expect tab.count(css("dialog")) == 0 and tab.is_focused("How it works")
}
