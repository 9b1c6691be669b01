import test_tabs { BrowserTab, css, role, wait }
import ../drawing/layout { Place }
import ../playing { color, open_game, tape_x, text_of, throw }
import ../rules/handful { Fall }
import ../rules/helpers { readings_of }
import ../rules/puzzle { Kind }

with test_tabs

test "before any needle falls, everything is unknown" {
  expect open_game().texts(css(".figure")) == ["Unknown", "Unknown", "Unknown"]
}

test "the length adds up each patch by its own area, and says what it leaves out" {
  tab = open_game()
  for name in ["A1", "C2", "C2"] { throw(tab, name, name) }

  readings = readings_of([("A1", "A1", :any_way), ("C2", "C2", :any_way), ("C2", "C2", :any_way)])
  sparse_rate = F64(readings[..12].sum(it => it.crossings)) / 12.0
  crowded_rate = F64(readings[12..].sum(it => it.crossings)) / 24.0
  meters = 1.5708 * (182.0 * sparse_rate + 100.0 * crowded_rate) / 6.0 / 100.0
  margin = F64(Survey.of(readings).margin) / 10_000.0
  expect crowded_rate > 4.0 * sparse_rate > 0.0
  expect text_of(tab, "#length dd")
    == "{meters.to_fixed(1)} m ± {margin.to_fixed(1)} m | Leaves out 22 unknown patches."

  brightest = readings.map(it => it.crossings).max() else 0
  expect text_of(tab, "#knot dd")
    == "Perhaps in C2 | The brightest needle has {brightest} crossings."

  // The pointer on the tape is at the same length.
  wait(2s)
  expect color(tab, Place { x: tape_x(meters), y: 595.0 }).a == 255
  expect color(tab, Place { x: tape_x(meters + 2.0), y: 595.0 }).a == 0
  for side in [-1.0, 1.0] {
    end = tape_x(meters + side * margin)
    expect color(tab, Place { x: end - side, y: 598.0 }).a > 0
    expect color(tab, Place { x: end + 6.0 * side, y: 598.0 }).a == 0
  }
}

fn sweep(tab: BrowserTab, degrees: Int) {
  tab.type("Angle of the needles", "{degrees}")
  for _ in 0..2 { tab.click("Scatter all over") }
}

test "needles that point one way get a warning, and three directions give the grain" {
  tab = open_game()
  tab.click("One way")
  sweep(tab, 30)
  expect tab.texts(css("#length .note")) == [
    "All 24 patches, each weighted by its area.",
    "In 24 patches the needles mostly point one way, so combed thread could fool them.",
  ]

  sweep(tab, 90)
  expect tab.count(css("#length .note")) == 1
  expect text_of(tab, "#grain .figure") == "Unknown"

  sweep(tab, 150)
  throws = [30, 30, 90, 90, 150, 150].map(it => ("A1", "F4", Fall.one_way(it)))
  survey = Survey.of(readings_of(throws))
  expect text_of(tab, "#grain .figure") == "About {survey.grain else -1}°"
  expect tab.texts(css(".well")) == ["?", "", "?", "", "?", ""]
  rate = survey.sectors[3].rate else panic("no needles at 90°")
  expect tab.name_of(css(".bars > :nth-child(4)"))
    == "90°: {(100.0 * rate).round()}% of the usual crossings"

  // The bars are as tall as those rates.
  wait(1s)
  heights = tab.bounding_boxes(css(".well i")).map(box => box.height)
  rates = survey.sectors.filter_map(sector => sector.rate)
  for i in 1..3 {
    expect (heights[i] / heights[0]).is_near(rates[i] / rates[0], 0.06)
  }
}

test "the keyboard can reach each bar, to see its figure" {
  tab = open_game()
  playing.scatter_all_over(tab, 5)
  tab.focus("Make your guess")
  for place in 1..=6 {
    tab.press("tab")
    wait(500ms)
    expect tab.texts(role(:tooltip)) == [tab.name_of(css(".bars > :nth-child({place})"))]
  }
}

test "if three directions are too close to give the grain, the notebook says to spread them" {
  tab = open_game()
  tab.click("One way")
  for degrees in [0, 15, 90] { sweep(tab, degrees) }
  expect text_of(tab, "#grain .figure") == "Unknown"
  expect text_of(tab, "#grain .note").contains("well-spread")
}

test "the advice on the grain names angles that give one, on every kind of thread" {
  set_time_limit(2m)
  tab = open_game(kind: each(Kind.all))
  words = text_of(tab, "#grain .note").split(' ').list()
  angles = words.filter_map(word => word.cut_text("°").0.to_int())
  expect angles.size == 3

  tab.click("One way")
  for degrees in angles {
    tab.type("Angle of the needles", "{degrees}")
    throw(tab, "B1", "E3")
  }

  expect text_of(tab, "#grain .figure").starts_with("About")
}
