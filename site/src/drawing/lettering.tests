// Reads back the words and numbers on the canvas. That they show as ink is tested in scene.tests.
import test_tabs { BrowserTab, wait }
import ../playing { guess, middle_of, open_game, scatter_all_over, tape_x, throw }
import ../rules/cloth { Patch }
import ../rules/handful { Fall }
import ../rules/helpers { readings_of }
import ../rules/needle { Reading }

with test_tabs, Lettering = NoInk {}

data NoInk {}

NoInk is Lettering {
  fn wipe(self, _pen: CanvasRenderingContext2D) {}
  fn write(self, _pen: CanvasRenderingContext2D, _text: Str, _at: Place) {}
}

// Each label of each frame is a call to the test, so most of these skip the animations.
fn open_still(number: Int = 1) -> BrowserTab {
  tab = open_game(number: number)
  tab.set_reduced_motion(true)
  tab
}

data Label { text: Text, at: Place }

// What's written on the picture now.
fn labels() -> List<Label> {
  wiped = Lettering.wipe.calls.last() else panic("nothing has been painted")
  Lettering.write.calls
    .filter(call => call.start_index > wiped.start_index)
    .map(call => Label { text: call.args.text, at: call.args.at })
}

fn texts_near(all: [Label], place: Place, within: F64 = 1.5) -> List<Text> {
  all.filter(it => (it.at.x - place.x).hypot(it.at.y - place.y) <= within).map(it => it.text)
}

fn texts_with(word: Str) -> List<Text> {
  labels().map(it => it.text).filter(it => it.contains(word))
}

// The numbers on the cloth, apart from the row numbers in its border.
fn counts() -> List<Label> {
  labels().filter(it => {
    is_row_number = it.at.x == 36.0
    it.text.to_int() is not none and layout.quilt.has(it.at) and not is_row_number
  })
}

fn middle_place(reading: Reading) -> Place {
  Place {
    x: 50.0 + F64(reading.needle.middle.x) / 10.0,
    y: 42.0 + F64(reading.needle.middle.y) / 10.0,
  }
}

// These give needles that count nothing, and needles that count more than the glow tells apart.
const sparse_and_crowded: [(Str, Str, Fall)] = [
  ("A1", "F4", :any_way), ("C2", "C3", :any_way), ("C2", "C2", :any_way),
]

test "each needle has its own count written on it, and there are no other counts" {
  set_time_limit(2m)
  tab = open_still()
  for (from, to, _) in sparse_and_crowded { throw(tab, from, to) }
  wait(200ms)

  (readings, written) = (readings_of(sparse_and_crowded), counts())
  expect readings.any(it => it.crossings == 0) and readings.any(it => it.crossings > 15)
  expect written.size == 36
  for reading in readings {
    expect texts_near(written, middle_place(reading)) == ["{reading.crossings}"]
  }

  // A number may be painted over a lower one, but never over a higher one.
  in_order = written.filter_map(it => it.text.to_int())
  expect in_order == in_order.sorted()
}

test "after the cut, each needle that was crossed has its count beside its eye" {
  set_time_limit(2m)
  tab = open_still()
  for (from, to, _) in sparse_and_crowded { throw(tab, from, to) }
  guess(tab, 140, 170, "C3")
  wait(200ms)

  (crossed, written) = (readings_of(sparse_and_crowded).filter(it => it.crossings > 0), counts())
  expect written.size == crossed.size
  for reading in crossed {
    beside_eye = middle_place(reading) - layout.heading(F64(reading.needle.angle)) * 36.6
    expect texts_near(written, beside_eye) == ["{reading.crossings}"]
  }

  in_order = written.filter_map(it => it.text.to_int())
  expect in_order == in_order.sorted()
}

// Each count that was written where a higher one already was.
fn counts_over_higher() -> List<Text> {
  written = counts()
  var found = List<Text>()
  for i, upper in written {
    for lower in texts_near(written[..i], upper.at, within: 12.0) {
      if (lower.to_int() else 0) > (upper.text.to_int() else 0) {
        found.push("{upper.text} over {lower}")
      }
    }
  }

  found
}

test "at no stage is a count written over a higher one" {
  set_time_limit(2m)
  tab = open_still()
  for _ in 0..3 { throw(tab, "C2", "C2") }
  for stage in ["scattering", "guessing", "uncovered"] {
    if stage == "guessing" { tab.click("Make your guess") }
    if stage == "uncovered" { guess(tab, 140, 170, "F4") }
    wait(200ms)
    expect counts().size > 30
    expect (stage, counts_over_higher()) == (stage, [])
  }
}

// A patch's "?" or its share, which is all that's written on it apart from the counts.
fn verdicts(all: [Label], place: Patch) -> List<Text> {
  all
    .filter(it => layout.patch_area(place).has(it.at) and it.text.to_int() is none)
    .map(it => it.text)
}

test "a patch has its share written on it if it has needles, and a ? if it has none" {
  set_time_limit(2m)
  tab = open_still()
  throws: [(Str, Str, Fall)] = [
    ("A1", "F2", :any_way), ("C2", "C2", :any_way), ("F4", "F4", :any_way),
  ]
  for (from, to, _) in throws { throw(tab, from, to) }
  wait(200ms)

  (readings, written) = (readings_of(throws), labels())
  (widths, heights) = ([14.0, 11.0, 10.0, 13.0, 11.0, 13.0], [13.0, 10.0, 12.0, 13.0])
  for place in cloth.patches {
    own = readings.filter(it => layout.patch_area(place).has(middle_place(it)))
    if own.is_empty() {
      expect verdicts(written, place) == ["?"]
    } else {
      rate = F64(own.sum(it => it.crossings)) / F64(own.size)
      meters = 1.5708 * widths[place.column] * heights[place.row] * rate / 6.0 / 100.0
      expect verdicts(written, place) == ["{meters.to_fixed(1)} m"]
    }
  }

  // A patch whose needles counted nothing is empty, and isn't unknown.
  expect texts_with("?").size == 11 and texts_with("0.0 m").size > 0
}

test "a needle that's still in the air has no count, and its patch is still unknown" {
  set_time_limit(2m)
  tab = open_game()
  throw(tab, "A1", "F2")
  wait(200ms)
  expect counts().is_empty() and texts_with("?").size == 24
  written = labels()
  expect cloth.patches.all(place => verdicts(written, place) == ["?"])
  wait(400ms)
  expect 0 < counts().size < 12 and counts().size + texts_with("?").size == 24
  wait(1s)
  expect counts().size == 12 and texts_with("?").size == 12
}

test "the letters and numbers around the cloth give each patch its name" {
  set_time_limit(2m)
  _ = open_still()
  written = labels()
  for name in ["A1", "B2", "C3", "D4", "E1", "F2"] {
    letter = texts_near(written, Place { ..middle_of(name), y: 29.0 })
    number = texts_near(written, Place { ..middle_of(name), x: 36.0 })
    expect (letter + number).join("") == name
  }
}

test "the tape is numbered at every meter, or at every fifth on a phone" {
  set_time_limit(2m)
  (window_width, gap) = each((1280, 1), (360, 5))
  tab = open_still()
  tab.resize(window_width, 800)
  wait(300ms)

  on_tape = labels().filter(it => 604.0 < it.at.y < 632.0)
  expect on_tape.size == 25 / gap + 1
  for meters in 0..=25 by gap {
    expect texts_near(on_tape, Place { x: tape_x(F64(meters)), y: 615.0 }) == ["{meters}"]
  }
}

test "the tape gives what the needles say, and whether that leaves anything out" {
  set_time_limit(2m)
  tab = open_still(number: 2)
  expect texts_with("needles say").is_empty()
  scatter_all_over(tab, 1)
  wait(200ms)
  (in_notebook, _) = playing.text_of(tab, "#length .figure").cut_text(" ±")
  expect texts_with("needles say") == ["needles say {in_notebook} + unknown"]
  scatter_all_over(tab, 11)
  wait(200ms)
  expect texts_with("needles say") == ["needles say 15.7 m"]
}

test "the ribbon is labeled with its length, and the thread with its own only after the cut" {
  set_time_limit(2m)
  tab = open_still()
  tab.click("Make your guess")
  tab.type("Length of the ribbon", "123000")
  wait(200ms)
  expect texts_with(" m") == ["ribbon 12.3 m"]
  guess(tab, 140, 170, "C3")
  wait(200ms)
  expect texts_with(" m") == ["ribbon 14.0 m", "thread 15.74 m"]
}

test "grains that agree from either side of level have their labels at opposite ends" {
  set_time_limit(2m)

  // No. 7's grain is 179°, and No. 18's is 1°.
  (number, chalk) = each((7, 0), (7, 179), (18, 178))
  tab = open_still(number: number)
  guess(tab, 140, chalk, "C3")
  wait(200ms)
  across = labels().filter(it => it.text.ends_with(" grain")).map(it => it.at.x.round())
  expect across.sorted_by(it => it.to_int_clamped()) == [80.0, 740.0]
}
