// What the page says of patches that have too few needles beside the others.
import test_tabs { BrowserTab, css }
import ../playing { guess, open_game, scatter_all_over, text_of, throw }
import ../rules/cloth { Block, Patch }
import ../rules/estimate
import ../rules/helpers { patch, readings_of }
import ../rules/puzzle { Kind, Puzzle }
import ../rules/round { Round }

with test_tabs

fn cautions(tab: BrowserTab) -> List<Text> { tab.texts(css("#length .caution")) }

fn too_few(subject: Str) -> Text {
  "{subject} too few needles beside the others. Looking again only where it's bright pulls the total down, and only where it's dark pushes it up."
}

// Cuts the ribbon, and gives the lines of "Looking back" that follow the one about the total.
fn look_back(tab: BrowserTab) -> List<Text> {
  guess(tab, 140, 170, "C3")
  tab.click("Skip to the result")
  tab.texts(css(".lessons li + li"))
}

test "looking again only where it's bright gets a caution, and the cut shows what it cost" {
  tab = open_game(number: 2)
  scatter_all_over(tab, 2)
  for name in ["C1", "E3", "D2", "C2", "C3", "B1", "E1", "E4", "B2", "F2"] {
    throw(tab, name, name)
  }

  expect text_of(tab, "#length .figure") == "12.8 m ± 1.8 m"
  expect cautions(tab) == [too_few("14 patches have")]
  expect look_back(tab)
    == ["The 14 patches with too few needles said 1.8 m, and really held 5.3 m."]
  expect text_of(tab, "#length span") == "15.94 m"
}

// Scatters all over twice, and lists the patches from the darkest to the brightest.
fn first_look(edit round: Round) -> List<Patch> {
  for _ in 0..2 { _ = round.scatter(cloth.whole, :any_way) }
  cloth.patches.sorted_by(it => estimate.tally(round.readings, it).crossings)
}

test "looking again only where it's dark comes out long, and the caution says so" {
  var round = Round(Puzzle { kind: :skein, number: 1 })
  tab = open_game()
  scatter_all_over(tab, 2)
  for dark in first_look(edit round)[..10] { throw(tab, dark.name(), dark.name()) }

  // This thread is 15.74 m long.
  expect text_of(tab, "#length .figure") == "19.1 m ± 2.4 m"
  expect cautions(tab)[0].contains("dark pushes it up")
}

test "the caution gives the way that the total really goes, whichever patches get a second look" {
  set_time_limit(2m)
  (shade, first) = each(("dark", 0), ("bright", 14))
  excesses = List.filled_by(40, i => {
    var round = Round(Puzzle { kind: Kind.all[i % 2], number: i + 1 })
    for chosen in first_look(edit round)[first..first + 10] {
      _ = round.scatter(Block.of(chosen), :any_way)
    }

    estimate.length(round.readings) - round.puzzle.thread().length()
  })

  tab = open_game()
  scatter_all_over(tab, 2)
  throw(tab, "C1", "C1")
  clause = cautions(tab)[0].split(',').list().first_where(it => it.contains(shade)) else ""
  expect clause.contains(if excesses.sum() > 0 { " up" } else { " down" })
}

test "the first hint asks for enough needles everywhere before the bright patches" {
  expect text_of(open_game(), ".label p")
    == "An easy wander with one knot in it. Scatter all over eight times, then look again where it's bright."
}

test "scattering only all over never gets the caution" {
  (kind, handfuls) = each((Kind.skein, 12), (Kind.thimble, 3))
  tab = open_game(kind: kind, number: 2)
  for _ in 0..handfuls {
    scatter_all_over(tab, 1)
    expect not text_of(tab, "#length").contains("too few")
  }

  if kind == :skein { expect text_of(tab, "#length .figure") == "15.7 m ± 1.7 m" }
  expect look_back(tab).is_empty()
}

test "the caution counts down, and goes, as the other patches catch up" {
  tab = open_game(number: 2)
  scatter_all_over(tab, 2)
  throw(tab, "C1", "C1")
  expect cautions(tab) == [too_few("23 patches have")]
  scatter_all_over(tab, 5)
  expect cautions(tab) == [too_few("9 patches have")]
  scatter_all_over(tab, 1)
  expect cautions(tab).is_empty()
}

test "three needles more on some patches make the others thin, and two more don't" {
  tab = open_game(number: 2)
  scatter_all_over(tab, 2)
  throw(tab, "A1", "B2")
  expect cautions(tab) == [too_few("20 patches have")]

  wider = open_game(number: 2)
  scatter_all_over(wider, 2)
  throw(wider, "A1", "C2")
  expect cautions(wider).is_empty()
}

test "unknown patches aren't thin, and the two cautions show together" {
  tab = open_game(number: 2)
  throw(tab, "C1", "C1")
  expect cautions(tab) == ["Leaves out 23 unknown patches."]
  scatter_all_over(tab, 1)
  expect cautions(tab) == ["Leaves out 11 unknown patches.", too_few("12 patches have")]
}

test "seven scatters all over leave patches thin after a click, and eight don't" {
  times = each(7, 8)
  tab = open_game(number: 2)
  scatter_all_over(tab, times)
  throw(tab, "C1", "C1")
  expect cautions(tab) == if times == 7 { [too_few("12 patches have")] } else { [] }
}

test "one thin patch is written in the singular, beside the other cautions and lessons" {
  tab = open_game(number: 2)
  tab.click("One way")

  // Column C gets three needles on each patch, and then all of it but C1 gets four more.
  throw(tab, "C1", "C4")
  throw(tab, "C2", "C4")
  expect cautions(tab) == [
    "Leaves out 20 unknown patches.",
    too_few("1 patch has"),
    "In 4 patches the needles mostly point one way, so combed thread could fool them.",
  ]

  readings = readings_of([("C1", "C4", :one_way(0))], number: 2)
  crossings = readings.filter(it => it.needle.patch().name() == "C1").sum(it => it.crossings)
  said = 1.5708 * 130.0 * F64(crossings) / 3.0 / 6.0 / 100.0
  pieces = Puzzle { kind: :skein, number: 2 }.thread().pieces
  held = 0.003 * F64(pieces.count(it => patch("C1").has(it.from)))
  lessons = look_back(tab)
  expect lessons.size == 3 and crossings > 0
  expect lessons[1]
    == "The 1 patch with too few needles said {said.to_fixed(1)} m, and really held {held.to_fixed(1)} m."
}

test "three cautions at once have room between them, on a phone too" {
  tab = open_game(number: 2)
  tab.resize(each(1280, 320), 800)
  tab.click("One way")
  throw(tab, "C1", "C4")
  throw(tab, "C2", "C4")
  boxes = tab.bounding_boxes(css("#length .caution"))
  expect boxes.size == 3
  for i in 1..3 {
    expect boxes[i].y - (boxes[i - 1].y + boxes[i - 1].height) >= 6.0
  }
}
