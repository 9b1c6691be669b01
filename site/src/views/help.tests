import test_tabs { css }
import ../playing { open_game, throw }

with test_tabs

test "the cloth invites a first throw, and then gets out of the way" {
  tab = open_game()
  expect tab.is_visible("A long thread lies tangled under this cloth.")
  throw(tab, "C2", "D3")
  expect not tab.is_visible("A long thread lies tangled under this cloth.")
}

test "the help's needles count more crossings as the wave tightens" {
  tab = open_game()
  tab.click("How it works")
  expect tab.texts(css(".sample text")) == ["0", "1", "4", "10"]
  tab.click("Back to the cloth")
  expect tab.count(css("dialog")) == 0
}

test "the help explains the trap of looking again only where it's bright" {
  tab = open_game()
  tab.click("How it works")
  expect tab.has_text(css("dialog"), "Looking again only where it's bright pulls the total down")
}

test "the help explains a day's work" {
  tab = open_game()
  tab.click("How it works")
  expect tab.texts(css(".explained dt")).last() == "A day's work 600 points"
  expect tab.has_text(css("dialog"), "The six share 30 handfuls")
}

test "the help mentions the question about a far-off ribbon, and what it goes by" {
  tab = open_game()
  tab.click("How it works")
  expect tab.has_text(css("dialog"), "The page asks before it cuts a ribbon that's under half of")
  expect tab.has_text(css("dialog"), "The question goes by your needles alone")
}
