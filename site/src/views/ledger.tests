import test_tabs { BrowserTab, css }
import ../playing { guess, open_game, scatter_all_over, text_of, throw }
import ../rules/cloth
import ../rules/helpers { block, patch }
import ../rules/puzzle { Puzzle }
import ../rules/round { Round }

with test_tabs

fn first_rows(tab: BrowserTab, cells: Int) -> Text {
  tab.texts(css("tbody td"))[..cells].join(" | ")
}

test "the ledger shows each patch's working, and the truth only after the cut" {
  var round = Round(Puzzle { kind: :skein, number: 1 })
  _ = round.scatter(block("B1", "B1"), :any_way)
  crossings = round.readings.sum(it => it.crossings)
  meters = (1.5708 * 143.0 * F64(crossings) / 12.0 / 6.0 / 100.0).to_fixed(2)
  expect crossings > 0

  tab = open_game()
  throw(tab, "B1", "B1")
  tab.click("Ledger")
  expect first_rows(tab, 10)
    == "A1 | 182 | 0 | 0 | unknown | B1 | 143 | 12 | {crossings} | {meters} m"
  expect text_of(tab, "#total") == "The known patches add up to {meters} m."

  tab.press("escape")
  guess(tab, 100, 0, "A1")
  tab.click("Ledger")
  pieces = round.puzzle.thread().pieces.count(it => it.from.x < 1400 and it.from.y < 1300)
  expect first_rows(tab, 6) == "A1 | 182 | 0 | 0 | unknown | {(F64(pieces) * 0.003).to_fixed(2)} m"
}

test "every row of the ledger has its own patch's area, needles and crossings" {
  var round = Round(Puzzle { kind: :skein, number: 1 })
  tab = open_game()
  for (from, to) in [("A1", "F4"), ("B2", "E3"), ("C2", "C2")] {
    _ = round.scatter(block(from, to), :any_way)
    throw(tab, from, to)
  }

  tab.click("Ledger")
  cells = tab.texts(css("tbody td"))
  expect cells.size == 24 * 5 and cells.has("unknown") and cells.has("0.00 m")
  (widths, heights) = ([14, 11, 10, 13, 11, 13], [13, 10, 12, 13])
  for i, patch in cloth.patches {
    own = round.readings.filter(it => patch.has(it.needle.middle))
    (area, crossings) = (widths[i % 6] * heights[i / 6], own.sum(it => it.crossings))
    meters = 1.570796 * F64(area * crossings) / F64(own.size) / 6.0 / 100.0
    said = if own.is_empty() { "unknown" } else { "{meters.to_fixed(2)} m" }
    expect cells[5 * i..5 * i + 5].join(" | ")
      == "{patch.name()} | {area} | {own.size} | {crossings} | {said}"
  }
}

// What each patch's row lists, from A1 to F4.
fn listed_counts(tab: BrowserTab) -> List<Text> {
  tab.click("Ledger")
  lists = tab.texts(css("tbody td.counts"))
  tab.press("escape")
  lists
}

test "a count that's covered on the cloth is in the ledger, after a reload and the cut too" {
  tab = open_game(number: 2)
  scatter_all_over(tab, 8)
  for name in ["D2", "D2", "C2"] { throw(tab, name, name) }
  lists = listed_counts(tab)
  expect lists.size == 24
  expect ["A1", "B2", "C2", "D2"].map(name => lists[patch(name).index()]) == [
    "0, 0, 0, 0",
    "4, 4, 4, 2",
    "32, 28, 17, 15, 9, 8, 5, 5, 4, 4, 3, 3, 2, 2, 2, 1",
    "23, 20, 18, 17, 17, 10, 7, 7, 6, 6, 6, 6, 5, 5, 5, 4, 4, 4, 4, 4, 4, 4, 4, 4, 3, 3, 2, 2",
  ]

  tab.reload()
  expect listed_counts(tab) == lists
  guess(tab, 128, 90, "A1")
  expect listed_counts(tab) == lists
  tab.click("Ledger")
  expect text_of(tab, "#total") == "The known patches add up to 16.96 m."
}

test "aimed needles are listed too, and an unknown patch lists nothing" {
  tab = open_game(number: 2)
  tab.click("One way")
  tab.type("Angle of the needles", "45")
  throw(tab, "B2", "B2")
  var expected = List<Text>.filled(24, "")
  expected[patch("B2").index()] = "6, 6, 5, 4, 4, 4, 4, 4, 4, 4, 3, 2"
  expect listed_counts(tab) == expected
  tab.click("Ledger")
  expect tab.count(css("tbody td", text: "unknown")) == 23
}

test "all 144 needles of one patch are listed on a phone" {
  tab = open_game(number: 2)
  tab.resize(390, 844)
  for _ in 0..12 { throw(tab, "C2", "C2") }
  tab.click("Ledger")
  lists = tab.texts(css("tbody td.counts"))
  expect lists.size == 24
  counts = lists[patch("C2").index()].split_text(", ").list().filter_map(it => it.to_int())
  expect counts.size == 144 and counts.sum() == 1127
  expect counts[..3] == [31, 29, 29] and counts[135..] == List.filled(9, 1) and counts[134] > 1
  expect not tab.overflows_horizontally(css("html, dialog, .ledger, .ledger td"))
}
