import test_tabs { BrowserTab, css }
import ../playing { guess, open_game, text_of, throw }
import ../rules/cloth
import ../rules/helpers { block }
import ../rules/puzzle { Puzzle }
import ../rules/round { Round }

with test_tabs

fn first_rows(tab: BrowserTab, cells: Int) -> Text {
  tab.texts(css("tbody td"))[..cells].join(" | ")
}

test "the ledger shows each patch's working, and the truth only after the cut" {
  var round = Round(Puzzle { kind: :skein, number: 1 })
  _ = round.scatter(block("B1", "B1"), :any_way)
  crossings = round.readings.sum(it => it.crossings)
  meters = (1.5708 * 143.0 * F64(crossings) / 12.0 / 6.0 / 100.0).to_fixed(2)
  expect crossings > 0

  tab = open_game()
  throw(tab, "B1", "B1")
  tab.click("Ledger")
  expect first_rows(tab, 10)
    == "A1 | 182 | 0 | 0 | unknown | B1 | 143 | 12 | {crossings} | {meters} m"
  expect text_of(tab, "#total") == "The known patches add up to {meters} m."

  tab.press("escape")
  guess(tab, 100, 0, "A1")
  tab.click("Ledger")
  pieces = round.puzzle.thread().pieces.count(it => it.from.x < 1400 and it.from.y < 1300)
  expect first_rows(tab, 6) == "A1 | 182 | 0 | 0 | unknown | {(F64(pieces) * 0.003).to_fixed(2)} m"
}

test "every row of the ledger has its own patch's area, needles and crossings" {
  var round = Round(Puzzle { kind: :skein, number: 1 })
  tab = open_game()
  for (from, to) in [("A1", "F4"), ("B2", "E3"), ("C2", "C2")] {
    _ = round.scatter(block(from, to), :any_way)
    throw(tab, from, to)
  }

  tab.click("Ledger")
  cells = tab.texts(css("tbody td"))
  expect cells.size == 24 * 5 and cells.has("unknown") and cells.has("0.00 m")
  (widths, heights) = ([14, 11, 10, 13, 11, 13], [13, 10, 12, 13])
  for i, patch in cloth.patches {
    own = round.readings.filter(it => patch.has(it.needle.middle))
    (area, crossings) = (widths[i % 6] * heights[i / 6], own.sum(it => it.crossings))
    meters = 1.570796 * F64(area * crossings) / F64(own.size) / 6.0 / 100.0
    said = if own.is_empty() { "unknown" } else { "{meters.to_fixed(2)} m" }
    expect cells[5 * i..5 * i + 5].join(" | ")
      == "{patch.name()} | {area} | {own.size} | {crossings} | {said}"
  }
}
