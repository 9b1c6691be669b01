import test_tabs { BrowserTab, TestColor, css, wait }
import ../drawing/layout { Place }
import ../playing {
  color, drag_across, guess, open_game, press_cut, question, scatter_all_over, tape_x, text_of,
  throw, too_long,
}
import ../rules/helpers { readings_of }
import ../rules/puzzle { Puzzle }

with test_tabs

// This thread is 15.74 m long, its grain is 47°, and its knot is 28 cm across and 23 cm down.
const first = Puzzle { kind: :skein, number: 1 }

test "the result compares each guess with the thread" {
  tab = open_game()
  guess(tab, 140, 170, "C3")
  tab.click("Skip to the result")
  expect text_of(tab, "#length :is(span, small, .note)")
    == "15.74 m | 32 of 50 | Your ribbon of 14.0 m was 11% too short."
  expect text_of(tab, "#grain :is(span, small, .note)")
    == "47° | 0 of 25 | Your chalk at 170° was 57° off."
  expect text_of(tab, "#knot :is(span, small, .note)")
    == "In C3 | 15 of 25 | Your pin was 6 cm off."
  expect text_of(tab, ".results h2, #score") == "An apprentice's guess | 47 of 100"
  expect text_of(tab, ".lessons li") == "You guessed without dropping a single needle."
}

test "looking back shows what a sample of one crowded patch missed" {
  tab = open_game()
  throw(tab, "C2", "C2")
  guess(tab, 200, 47, "C3")
  tab.click("Skip to the result")

  readings = readings_of([("C2", "C2", :any_way)])
  meters_for_each_cm2 = 1.5708 * F64(readings.sum(it => it.crossings)) / 12.0 / 6.0 / 100.0
  elsewhere = first.thread().pieces.count(it => cloth.patch_at(it.from).name() != "C2")
  expect tab.texts(css(".lessons li")) == [
    "Weighted by area, your 12 needles said {(meters_for_each_cm2 * 100.0).to_fixed(1)} m. A plain average of them would have said {(meters_for_each_cm2 * 72.0 * 48.0).to_fixed(1)} m.",
    "The 23 patches that you left unknown hid {(F64(elsewhere) * 0.003).to_fixed(1)} m of thread.",
  ]
  expect text_of(tab, "#length .note") == "Your ribbon of 20.0 m was 27% too long."
}

fn is_red(seen: TestColor) -> Bool {
  seen.a > 200 and seen.r > seen.b + 50 and seen.r > seen.g + 30
}

fn is_laid_out_at(tab: BrowserTab, meters: F64) -> Bool {
  is_red(color(tab, Place { x: tape_x(meters), y: 684.0 }))
}

test "the thread shows only after the cut, and then unwinds to its length beside the ribbon" {
  tab = open_game()
  pieces = first.thread().pieces
  samples = [100, 900, 2500, 4000, 5000].map(i => layout.place_of(pieces[i].from))
  expect not samples.any(place => is_red(color(tab, place)))

  guess(tab, 100, 90, "F1")
  wait(3s)
  expect samples.all(place => is_red(color(tab, place)))
  expect not is_laid_out_at(tab, 1.0) and tab.count(css("#score")) == 0
  wait(3300ms)
  expect is_laid_out_at(tab, 5.0) and not is_laid_out_at(tab, 12.0)
  wait(4s)
  expect is_laid_out_at(tab, 15.6) and not is_laid_out_at(tab, 15.9)
  expect color(tab, Place { x: tape_x(9.9), y: 654.0 }).a == 255
  expect color(tab, Place { x: tape_x(10.1), y: 654.0 }).a == 0
  expect tab.count(css("#score")) == 1
}

// How many of a dozen places along a line through the middle of the cloth are the answers' dark
// red. They start beyond the ring around the knot, which is that color too.
fn dark_red_along(tab: BrowserTab, degrees: F64) -> Int {
  places = List.filled_by(
    12,
    i => layout.patchwork.middle() + layout.heading(degrees) * (140.0 + 3.0 * F64(i)),
  )
  places.count(place => is_dark_red(color(tab, place)))
}

fn is_dark_red(seen: TestColor) -> Bool { is_red(seen) and seen.r < 180 }

test "the true knot and grain are marked in red, and the pin stays where it was put" {
  tab = open_game()
  guess(tab, 140, 170, "F4")
  tab.click("Skip to the result")
  wait(200ms)
  expect dark_red_along(tab, 47.0) >= 5 and dark_red_along(tab, 170.0) == 0
  knot = Place { x: 50.0 + 280.0, y: 42.0 + 230.0 }
  expect [0.0, 90.0, 180.0].all(it => is_dark_red(color(tab, knot + layout.heading(it) * 40.0)))
  head = color(tab, playing.middle_of("F4") + Place { x: 15.0, y: -27.0 })
  expect head.g > head.r + 100
}

test "a dot marks each place where the thread crosses a needle" {
  tab = open_game()
  tab.click("One way")
  throw(tab, "A1", "F4")
  guess(tab, 140, 170, "F4")
  wait(3s)

  readings = readings_of([("A1", "F4", :one_way(0))])
  var dots = 0
  for reading in readings {
    (middle, level) = (reading.needle.middle, F64(reading.needle.middle.y) + 0.001)
    for piece in first.thread().pieces {
      share = (level - F64(piece.from.y)) / F64(piece.to.y - piece.from.y)
      x = F64(piece.from.x) + share * F64(piece.to.x - piece.from.x)
      if not (0.0 <= share <= 1.0 and (x - F64(middle.x)).abs() <= 300.0) { continue }
      expect color(tab, Place { x: 50.0 + x / 10.0, y: 42.0 + level / 10.0 }).r < 45
      dots += 1
    }
  }

  expect dots == readings.sum(it => it.crossings) and dots > 5
}

test "after the cut, the picture takes no more guesses, and another thread starts afresh" {
  tab = open_game()
  throw(tab, "A1", "B2")
  guess(tab, 140, 170, "C3")
  drag_across(tab, "F4", "F4")
  playing.drag(tab, Place { x: 300.0, y: 654.0 }, Place { x: 500.0, y: 654.0 })
  tab.click("Skip to the result")
  expect text_of(tab, "#score") == "47 of 100"

  tab.click("Another like this")
  expect text_of(tab, "#handfuls") == "12 handfuls left"
  expect tab.texts(css(".figure")) == ["Unknown", "Unknown", "Unknown"]
  tab.click("Make your guess")
  expect text_of(tab, "#ribbon, #pin") == "0.0 m | Click the cloth to pin it."
}

test "with reduced motion, the result comes at once" {
  tab = open_game()
  tab.set_reduced_motion(true)
  guess(tab, 140, 170, "C3")
  expect text_of(tab, "#score") == "47 of 100"
}

// README.md gives this round as its example.
test "five scatters and a good guess at Loose skein No. 2 score 90" {
  set_time_limit(2m)
  tab = open_game(number: 2)
  scatter_all_over(tab, 5)
  expect tab.texts(css(".figure")) == ["17.5 m ± 2.7 m", "About 136°", "Perhaps in C2"]
  guess(tab, 159, 144, "D2")
  tab.click("Skip to the result")
  expect text_of(tab, ".results h2, #score") == "Master of the needle | 90 of 100"
  expect tab.texts(css(".results .note")) == [
    "Your ribbon of 15.9 m was spot on.",
    "Your chalk at 144° was spot on.",
    "Your pin was 6 cm off.",
  ]
  expect text_of(tab, ".lessons li")
    == "Weighted by area, your 60 needles said 17.5 m. A plain average of them would have said 21.4 m."
}

test "needles along the grain question a good ribbon, and looking back says why" {
  set_time_limit(2m)
  tab = open_game(kind: :combed, number: 2)
  tab.click("One way")
  tab.type("Angle of the needles", "30")
  scatter_all_over(tab, 4)
  expect text_of(tab, "#length .figure") == "3.6 m ± 1.1 m"
  press_cut(tab, 149, 25, "A1")
  expect question(tab) == too_long
  tab.click("Cut anyway")
  tab.click("Skip to the result")
  expect text_of(tab, ".results h2, #score") == "A tailor's eye | 82 of 100"
  expect tab.texts(css(".lessons li")).last()
    == "In 24 patches your needles mostly pointed one way. Along the grain they count too few, and across it too many."
}
