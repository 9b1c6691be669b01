import test_tabs
import ../playing { open_game, throw }

with test_tabs

test "the cloth invites a first throw, and then gets out of the way" {
  tab = open_game()
  expect tab.is_visible("A long thread lies tangled under this cloth.")
  throw(tab, "C2", "D3")
  expect not tab.is_visible("A long thread lies tangled under this cloth.")
}
