import test_tabs { open_tab }
import ./playing { guess, open_game, text_of }

with test_tabs

test "Next goes on to the next kind, and a copied link leads to the same thread" {
  tab = open_game()
  guess(tab, 140, 170, "C3")
  tab.click("Skip to the result")
  tab.click("Next: Combed")
  label = text_of(tab, ".label header > *")
  guess(tab, 140, 170, "C3")
  tab.click("Skip to the result")
  length = text_of(tab, "#length span")
  tab.click("Copy a link to this thread")

  (_, query) = (tab.copied() else "").cut('?')
  friend = open_tab("/?{query else ""}", browser: "friend")
  expect label.starts_with("Combed | No. ") and text_of(friend, ".label header > *") == label
  guess(friend, 100, 0, "A1")
  friend.click("Skip to the result")
  expect text_of(friend, "#length span") == length
}

test "a broken link opens an ordinary first thread" {
  tab = open_tab(each("/?kind=combed&thread=0", "/?kind=wool&thread=5", "/?kind=combed&thread=x"))
  expect text_of(tab, ".label h2") == "Loose skein"
}
