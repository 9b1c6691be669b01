import test_tabs
import ./playing { open_game, text_of, throw }

with test_tabs

test "muting lasts through a reload, and the game goes on without sound" {
  tab = open_game()
  tab.click("Mute")
  tab.reload()
  throw(tab, "A1", "F4")
  expect text_of(tab, "#handfuls") == "11 handfuls left"
  tab.click("Unmute")
  expect tab.is_visible("Mute")
}
