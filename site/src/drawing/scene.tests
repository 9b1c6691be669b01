// Finds the ink of the numbers in the finished picture, so none is hidden by later paint, or is the
// color of its ground. lettering.tests reads what they say.
import test_tabs { BrowserTab, TestColor, wait }
import ../playing { canvas, guess, middle_of, open_game, tape_x, throw }
import ../rules/handful { Fall }
import ../rules/helpers { patch, readings_of }
import ./layout { Place }

with test_tabs

const top_half: [(Str, Str, Fall)] = [("A1", "F2", :any_way)]

// The first thread after that handful, on a screen that's sharp enough to read.
fn open_sharp() -> BrowserTab {
  tab = open_game()
  tab.resize(1280, 800, pixel_ratio: 3.0)
  tab.set_reduced_motion(true)
  for (from, to, _) in top_half { throw(tab, from, to) }
  wait(200ms)
  tab
}

// How many strokes a level line meets, from `reach` on the left of a place to as far on its right.
fn strokes(tab: BrowserTab, middle: Place, reach: Int, is_ink: fn(TestColor) -> Bool) -> Int {
  zoom = playing.on_screen(tab, Place { x: 1.0, y: 1.0 }).x
  var count = 0, was_ink = false
  for step in -2 * reach..=2 * reach {
    is_on_ink = is_ink(tab.color_at(canvas, (middle.x + F64(step) / 2.0) * zoom, middle.y * zoom))
    if is_on_ink and not was_ink { count += 1 }
    was_ink = is_on_ink
  }

  count
}

fn is_dark(seen: TestColor) -> Bool { seen.a > 200 and seen.r < 110 }
fn is_pale(seen: TestColor) -> Bool { seen.a > 120 and seen.g > 100 }

test "each needle's count shows on its bead, where a 0 has two strokes and a 1 has one" {
  set_time_limit(2m)
  (tab, readings) = (open_sharp(), readings_of(top_half))
  expect readings.any(it => it.crossings == 0) and readings.any(it => it.crossings == 1)
  for reading in readings {
    middle = layout.place_of(reading.needle.middle)
    match reading.crossings {
      0 => expect strokes(tab, middle, 5, is_pale) == 2
      1 => expect strokes(tab, middle, 5, is_dark) == 1
      else => expect strokes(tab, middle, 5, is_dark) > 0
    }
  }
}

test "a patch's share or its ? shows on the cloth, and the tape's numbers and labels on the bench" {
  set_time_limit(2m)
  tab = open_sharp()
  known = layout.patch_area(patch("A1"))
  expect strokes(tab, Place { x: known.right() - 24.0, y: known.bottom() - 15.0 }, 16, is_pale) >= 4
  expect strokes(tab, middle_of("A4") + Place { x: 0.0, y: -2.0 }, 8, seen => seen.r > 180) > 0
  expect strokes(tab, Place { x: tape_x(1.0), y: 615.0 }, 8, is_dark) == 1
  expect strokes(tab, Place { x: tape_x(11.0), y: 615.0 }, 8, is_dark) == 2

  said = F64(Survey.of(readings_of(top_half)).length else 0) / 10_000.0
  expect strokes(tab, Place { x: tape_x(said), y: 581.0 }, 30, is_pale) >= 8
}

test "after the cut, the counts show beside the needles, and the lengths on ribbon and thread" {
  set_time_limit(2m)
  tab = open_sharp()
  guess(tab, 140, 170, "F4")
  wait(200ms)
  for reading in readings_of(top_half).filter(it => it.crossings > 0) {
    lying = reading.needle
    beside_eye = layout.place_of(lying.middle) - layout.heading(F64(lying.angle)) * 36.6
    expect strokes(tab, beside_eye, 4, is_dark) > 0
  }

  expect strokes(tab, Place { x: 105.0, y: 655.0 }, 30, seen => seen.r > 140) >= 8
  expect strokes(tab, Place { x: 105.0, y: 702.0 }, 30, seen => seen.a > 120) >= 8
}

// The colors along two level lines through a grain's label, which are its ground and its words.
fn across_label(tab: BrowserTab, middle: Place) -> List<TestColor> {
  [-3.0, 2.0].flat_map(y => {
    List.filled_by(65, i => playing.color(tab, middle + Place { x: F64(i - 32), y }))
  })
}

test "neither grain's line crosses a label's words, when the grains agree or nearly do" {
  set_time_limit(2m)
  (window_width, chalk) = each((1280, 144), (1280, 145), (375, 144))
  tab = open_game(number: 2)
  playing.scatter_all_over(tab, 12)
  guess(tab, 159, chalk, "D2")
  tab.click("Skip to the result")
  tab.resize(window_width, 800, pixel_ratio: 3.0)
  wait(300ms)

  // At these angles, each label is where its line is 33 cm to one side of the cloth's middle.
  [yours, truth] = [(chalk, 1.0), (144, -1.0)].map(((degrees, side)) => {
    rise = 330.0 * F64(degrees).to_radians().tan()
    across_label(tab, layout.patchwork.middle() + Place { x: 330.0, y: -rise } * side)
  }) else panic("there are two labels")

  // Pale words on green are never much redder than that, and on red they're never greener.
  expect yours.all(it => Int(it.r) < Int(it.g) + 15) and yours.count(it => it.r > 150) >= 8
  expect truth.all(it => it.r >= it.g) and truth.count(it => it.g > 150) >= 8
}
