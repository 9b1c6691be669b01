// What the page says of patches that have too few needles beside the others.
import test_tabs { BrowserTab, css }
import ../playing { guess, open_game, scatter_all_over, text_of, throw }

with test_tabs

fn cautions(tab: BrowserTab) -> List<Text> { tab.texts(css("#length .caution")) }

fn too_few(subject: Str) -> Text {
  "{subject} too few needles beside the others. Looking again only where it's bright pulls the total down."
}

// Cuts the ribbon, and gives the lines of "Looking back" that follow the one about the total.
fn look_back(tab: BrowserTab) -> List<Text> {
  guess(tab, 140, 170, "C3")
  tab.click("Skip to the result")
  tab.texts(css(".lessons li + li"))
}

test "looking again only where it's bright gets a caution, and the cut shows what it cost" {
  tab = open_game(number: 2)
  scatter_all_over(tab, 2)
  for name in ["C1", "E3", "D2", "C2", "C3", "B1", "E1", "E4", "B2", "F2"] {
    throw(tab, name, name)
  }

  expect text_of(tab, "#length .figure") == "12.8 m ± 1.8 m"
  expect cautions(tab) == [too_few("14 patches have")]
  expect look_back(tab)
    == ["The 14 patches with too few needles said 1.8 m, and really held 5.3 m."]
  expect text_of(tab, "#length span") == "15.94 m"
}

test "the first hint asks for enough needles everywhere before the bright patches" {
  expect text_of(open_game(), ".label p")
    == "An easy wander with one knot in it. Scatter all over eight times, then look again where it's bright."
}
