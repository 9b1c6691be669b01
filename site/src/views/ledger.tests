import random
import test_tabs { BrowserTab, css, role }
import ../playing { guess, open_game, scatter_all_over, text_of, throw }
import ../rules/helpers { block, patch }
import ../rules/puzzle { Kind, Puzzle }
import ../rules/round { Round }

with test_tabs

fn first_rows(tab: BrowserTab, cells: Int) -> Text {
  tab.texts(css("tbody td:not(.counts)"))[..cells].join(" | ")
}

test "the ledger shows each patch's working, and the truth only after the cut" {
  var round = Round(Puzzle { kind: :skein, number: 1 })
  _ = round.scatter(block("B1", "B1"), :any_way)
  crossings = round.readings.sum(it => it.crossings)
  meters = (1.5708 * 143.0 * F64(crossings) / 12.0 / 6.0 / 100.0).to_fixed(2)
  expect crossings > 0

  tab = open_game()
  throw(tab, "B1", "B1")
  tab.click("Ledger")
  expect first_rows(tab, 10)
    == "A1 | 182 | 0 | 0 | unknown | B1 | 143 | 12 | {crossings} | {meters} m"
  expect text_of(tab, "#total") == "The known patches add up to {meters} m."

  tab.press("escape")
  guess(tab, 100, 0, "A1")
  tab.click("Ledger")
  pieces = round.puzzle.thread().pieces.count(it => it.from.x < 1400 and it.from.y < 1300)
  expect first_rows(tab, 6) == "A1 | 182 | 0 | 0 | unknown | {(F64(pieces) * 0.003).to_fixed(2)} m"
}

test "every row of the ledger has its own patch's area, needles and crossings" {
  var round = Round(Puzzle { kind: :skein, number: 1 })
  tab = open_game()
  for (from, to) in [("A1", "F4"), ("B2", "E3"), ("C2", "C2")] {
    _ = round.scatter(block(from, to), :any_way)
    throw(tab, from, to)
  }

  tab.click("Ledger")
  cells = tab.texts(css("tbody td:not(.counts)"))
  expect cells.size == 24 * 5 and cells.has("unknown") and cells.has("0.00 m")
  (widths, heights) = ([14, 11, 10, 13, 11, 13], [13, 10, 12, 13])
  for i, patch in cloth.patches {
    own = round.readings.filter(it => patch.has(it.needle.middle))
    (area, crossings) = (widths[i % 6] * heights[i / 6], own.sum(it => it.crossings))
    meters = 1.570796 * F64(area * crossings) / F64(own.size) / 6.0 / 100.0
    said = if own.is_empty() { "unknown" } else { "{meters.to_fixed(2)} m" }
    expect cells[5 * i..5 * i + 5].join(" | ")
      == "{patch.name()} | {area} | {own.size} | {crossings} | {said}"
  }
}

// What each patch's row lists, from A1 to F4.
fn listed_counts(tab: BrowserTab) -> List<Text> {
  tab.click("Ledger")
  lists = tab.texts(css("tbody td.counts"))
  tab.press("escape")
  lists
}

test "a count that's covered on the cloth is in the ledger, after a reload and the cut too" {
  set_time_limit(2m)
  tab = open_game(number: 2)
  scatter_all_over(tab, 8)
  for name in ["D2", "D2", "C2"] { throw(tab, name, name) }
  lists = listed_counts(tab)
  expect lists.size == 24
  expect ["A1", "B2", "C2", "D2"].map(name => lists[patch(name).index()]) == [
    "0, 0, 0, 0",
    "4, 4, 4, 2",
    "32, 28, 17, 15, 9, 8, 5, 5, 4, 4, 3, 3, 2, 2, 2, 1",
    "23, 20, 18, 17, 17, 10, 7, 7, 6, 6, 6, 6, 5, 5, 5, 4, 4, 4, 4, 4, 4, 4, 4, 4, 3, 3, 2, 2",
  ]

  tab.reload()
  expect listed_counts(tab) == lists
  guess(tab, 128, 90, "A1")
  expect listed_counts(tab) == lists
  tab.click("Ledger")
  expect text_of(tab, "#total") == "The known patches add up to 16.96 m."
}

test "aimed needles are listed too, and an unknown patch lists nothing" {
  tab = open_game(number: 2)
  tab.click("One way")
  tab.type("Angle of the needles", "45")
  throw(tab, "B2", "B2")
  var expected = List<Text>.filled(24, "")
  expected[patch("B2").index()] = "6, 6, 5, 4, 4, 4, 4, 4, 4, 4, 3, 2"
  expect listed_counts(tab) == expected
  tab.click("Ledger")
  expect tab.count(css("tbody td", text: "unknown")) == 23
}

test "all 144 needles of one patch are listed on a phone" {
  set_time_limit(2m)
  tab = open_game(number: 2)
  tab.resize(390, 844)
  for _ in 0..12 { throw(tab, "C2", "C2") }
  tab.click("Ledger")
  lists = tab.texts(css("tbody td.counts"))
  expect lists.size == 24
  counts = lists[patch("C2").index()].split_text(", ").list().filter_map(it => it.to_int())
  expect counts.size == 144 and counts.sum() == 1127
  expect counts[..3] == [31, 29, 29] and counts[135..] == List.filled(9, 1) and counts[134] > 1
  expect not tab.overflows_horizontally(css("html, dialog, .ledger, .ledger td"))
}

// Goes down through the numbers, and writes each once for every needle of the patch that counted
// it.
fn plain_list(readings: [Reading], own: Patch) -> Text {
  var listed = List<Text>()
  for count in reverse 0..=(readings.map(it => it.crossings).max() else 0) {
    for reading in readings {
      if own.has(reading.needle.middle) and reading.crossings == count { listed.push("{count}") }
    }
  }

  listed.join(", ")
}

test "after any throws, at any stage, each needle's count is listed once, under its own patch" {
  set_time_limit(2m)
  kind = each(Kind.all)
  var rng = random.new(Int(kind))
  var round = Round(Puzzle { kind, number: 1 + rng.below(puzzle.highest_number) })
  tab = open_game(kind: kind, number: round.puzzle.number)
  tab.set_reduced_motion(true)
  expect listed_counts(tab) == List<Text>.filled(24, "")

  for _ in 0..min(kind.handfuls, 4) {
    (from, to) = (cloth.patches[rng.below(24)].name(), cloth.patches[rng.below(24)].name())
    _ = round.scatter(block(from, to), :any_way)
    throw(tab, from, to)
    expect listed_counts(tab) == cloth.patches.map(it => plain_list(round.readings, it))
  }

  expected = cloth.patches.map(it => plain_list(round.readings, it))
  if round.can_scatter() { tab.click("Make your guess") }
  expect listed_counts(tab) == expected
  guess(tab, 100, 0, "A1")
  expect listed_counts(tab) == expected
}

// Whether C2's list lies inside its cell, and nothing has to be scrolled sideways to reach it.
fn is_list_in_full(tab: BrowserTab) -> Bool {
  (cell, list) = (
    tab.bounding_boxes(css("td.counts"))[patch("C2").index()],
    tab.bounding_box(css("td.counts span", showing: "31, 29, 29")),
  )
  cell.y <= list.y
    and list.y + list.height <= cell.y + cell.height
    and not tab.overflows_horizontally(css("html, dialog, .ledger, .ledger td"))
}

test "the longest list can be read in a window of any width, and by a screen reader" {
  set_time_limit(2m)
  var round = Round(Puzzle { kind: :skein, number: 2 })
  tab = open_game(number: 2)
  tab.set_reduced_motion(true)
  for _ in 0..12 {
    _ = round.scatter(block("C2", "C2"), :any_way)
    throw(tab, "C2", "C2")
  }

  if each(false, true) { guess(tab, 100, 0, "A1") }
  tab.click("Ledger")
  expect tab.count(role(:cell, plain_list(round.readings, patch("C2")))) == 1
  var cut_short = List<Int>()
  for width in [320, 360, 390, 480, 568, 600, 639, 640, 641, 667, 700, 767, 768, 844, 1280] {
    tab.resize(width, 844)
    if not is_list_in_full(tab) { cut_short.push(width) }
  }

  expect cut_short == []
}

// The cells of one column, from the top. The patches' names are in column 1.
fn column(tab: BrowserTab, place: Int) -> List<Text> {
  tab.texts(css("tbody td:nth-child({place})"))
}

test "sorting by the estimate keeps each row together, and the total as it was" {
  set_time_limit(2m)
  tab = open_game(number: 2)
  scatter_all_over(tab, 5)
  tab.click("Ledger")
  always(
    () => text_of(tab, "#total") == "The known patches add up to 17.45 m.",
    () => {
      tab.click("Estimate")
      expect column(tab, 1)[22..] == ["E3", "C2"] and column(tab, 5)[22..] == ["1.61 m", "3.05 m"]
      tab.click("Estimate")
      expect column(tab, 1)[..3] == ["C2", "E3", "C1"]
      expect column(tab, 6)[..3] == ["28, 5, 2", "8, 3, 3", "11, 3, 0"]
    },
  )
}
