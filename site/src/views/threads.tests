import test_tabs { css, open_tab }
import ../playing_days { at_start, standing }
import ../playing {
  best_scores, choose, cut_poorly, guess, list_entry, open_game, see_result, text_of, throw,
}

with test_tabs

test "the best score is kept through a reload, and a worse one doesn't replace it" {
  tab = open_game()
  guess(tab, 140, 170, "C3")
  tab.visit("/?kind=skein&thread=2")
  cut_poorly(tab)
  expect best_scores(tab) == ["Best 47"] + List<Text>.filled(6, "Not tried")
  tab.visit("/?kind=skein&thread=3")
  guess(tab, 106, 162, "A1")
  expect best_scores(tab)[0] == "Best 75"
}

test "rounds that overlap in three tabs keep the best score of each kind" {
  set_time_limit(2m)
  (better, worse, other_kind) = (open_game(), open_game(number: 2), open_game(kind: :combed))
  guess(better, 157, 170, "C3")
  guess(other_kind, 140, 170, "C3")
  cut_poorly(worse)
  points = see_result(other_kind)
  for tab in [better, worse, other_kind] {
    expect best_scores(tab)[..3] == ["Best 65", "Best {points}", "Not tried"]
  }
}

test "choosing a thread mid-round warns first, and then starts afresh" {
  tab = open_game()
  throw(tab, "A1", "A1")
  tab.click("Threads")
  expect tab.has_text(css("dialog"), "sweeps away the needles")
  tab.click(list_entry("A thimbleful"))
  expect text_of(tab, ".label h2, #handfuls") == "A thimbleful | 3 handfuls left"
  expect tab.count(css("dialog")) == 0 and not tab.address().contains("thread=")
}

test "a new thread can be started while the last is still unwinding" {
  tab = open_game()
  guess(tab, 140, 170, "C3")
  choose(tab, "Three knots")
  expect text_of(tab, ".step h2, #handfuls") == "Scatter needles | 10 handfuls left"
}

test "Next goes on to the next kind, and a copied link leads to the same thread" {
  tab = open_game()
  guess(tab, 140, 170, "C3")
  tab.click("Skip to the result")
  tab.click("Next: Combed")
  label = text_of(tab, ".label header > *")
  guess(tab, 140, 170, "C3")
  tab.click("Skip to the result")
  length = text_of(tab, "#length span")
  tab.click("Copy a link to this thread")

  (_, query) = (tab.copied() else "").cut('?')
  friend = open_tab("/?{query else ""}", browser: "friend")
  expect label.starts_with("Combed | No. ") and text_of(friend, ".label header > *") == label
  guess(friend, 100, 0, "A1")
  friend.click("Skip to the result")
  expect text_of(friend, "#length span") == length
}

test "a broken link opens an ordinary first thread" {
  tab = open_tab(each("/?kind=combed&thread=0", "/?kind=wool&thread=5", "/?kind=combed&thread=x"))
  expect text_of(tab, ".label h2") == "Loose skein"
}

test "the list ends with a day's work, which starts a day at random" {
  tab = open_game()
  var numbers = Set<Text>()
  for _ in 0..2 {
    tab.click("Threads")
    expect tab.texts(css(".threads strong"))[6..] == ["A day's work"]
    tab.click(list_entry("A day's work"))
    expect standing(tab) == at_start and tab.count(css("dialog")) == 0
    numbers.add(text_of(tab, ".label span"))
  }

  expect numbers.size == 2
}
