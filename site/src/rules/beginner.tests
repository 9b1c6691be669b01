// Whole rounds, played by someone who believes the hint and the notebook. Unlike the other tests of
// the estimate, these choose their throws by the counts so far.
import math
import ./cloth { Block, Patch }
import ./estimate
import ./needle { Reading }
import ./puzzle { Kind, Puzzle }
import ./round { Round }
import ./survey { Survey }

// A player may judge a patch by all of its needles, or by the one that glows most.
type Brightness = average | peak

fn glow(readings: [Reading], patch: Patch, brightness: Brightness) -> F64 {
  match brightness {
    :average => estimate.tally(readings, patch).rate() else 0.0
    :peak =>
      F64(readings.filter(it => it.needle.patch() == patch).map(it => it.crossings).max() else 0)
  }
}

data Ending { survey: Survey, true_length: Int }

fn Ending.error(self) -> Int { (@survey.length else panic("no needle fell")) - @true_length }
fn Ending.is_within_margin(self) -> Bool { @error().abs() <= @survey.margin }

fn Ending.is_cautioned(self) -> Bool {
  not (@survey.unknown.is_empty() and @survey.thin.is_empty() and @survey.lopsided.is_empty())
}

fn Ending.of(played: Round) -> Ending {
  Ending { survey: Survey.of(played.readings), true_length: played.puzzle.thread().length() }
}

fn average_percent_off(endings: [Ending]) -> F64 {
  100.0 * math.sum_of(endings, it => F64(it.error()) / F64(it.true_length)) / F64(endings.size)
}

fn scattered_all_over(chosen: Puzzle, times: Int) -> Round {
  var played = Round(chosen)
  for _ in 0..times { _ = played.scatter(cloth.whole, :any_way) }
  played
}

// Scatters all over, and then spends a handful on each of the brightest patches until none is left.
fn play(chosen: Puzzle, times_all_over: Int, brightness: Brightness) -> Ending {
  var played = scattered_all_over(chosen, times_all_over)
  brightest_first = cloth.patches.sorted_by(patch => -glow(played.readings, patch, brightness))
  for patch in brightest_first[..played.handfuls_left] {
    _ = played.scatter(Block.of(patch), :any_way)
  }

  Ending.of(played)
}

fn times_asked_for(hint: Str) -> Int {
  numbers: List<Text> = ["three", "four", "five", "six", "seven", "eight", "nine", "ten", "eleven"]
  index = numbers.find_where(it => hint.contains("all over {it} times"))
  3 + (index else panic("the hint doesn't say how often to scatter all over"))
}

test "a hint to look where it's bright finds the length within the ± in six rounds of ten" {
  set_time_limit(4m)
  kind = each(Kind.all.filter(it => it.hint.contains("bright")))
  brightness = each(Brightness.all)
  endings = List.filled_by(300, i => {
    play(Puzzle { kind, number: i + 1 }, times_asked_for(kind.hint), brightness)
  })

  expect endings.count(it => it.is_within_margin()) >= 180
  expect not endings.any(it => it.is_cautioned())
}

test "however soon a player starts clicking the bright patches, the ± holds or there's a caution" {
  set_time_limit(2m)
  times = each(2..=11)
  endings = List.filled_by(40, i => play(Puzzle { kind: :skein, number: i + 1 }, times, :average))
  trusted = endings.filter(it => not it.is_cautioned())
  expect 10 * trusted.count(it => it.is_within_margin()) >= 6 * trusted.size
}

test "each way of playing does as well as the table in README.md says" {
  set_time_limit(4m)
  (kind, times, percent_off, within_margin) = each(
    (Kind.skein, 12, 0.0, 244),
    (Kind.thimble, 3, -1.0, 160),
    (Kind.skein, 8, -4.0, 214),
    (Kind.skein, 4, -13.0, 112),
    (Kind.skein, 2, -26.0, 35),
  )
  endings = List.filled_by(300, i => play(Puzzle { kind, number: i + 1 }, times, :average))
  expect average_percent_off(endings).is_near(percent_off, 0.5)
  expect endings.count(it => it.is_within_margin()) == within_margin
}

test "scattering only all over does as well as README.md says, on every kind of thread" {
  set_time_limit(4m)
  (kind, times, within_margin) = each(
    (Kind.skein, 2, 151),
    (Kind.skein, 10, 255),
    (Kind.combed, 12, 254),
    (Kind.corner, 10, 259),
    (Kind.decoys, 10, 253),
    (Kind.crossed, 10, 248),
  )
  endings =
    List.filled_by(300, i => Ending.of(scattered_all_over(Puzzle { kind, number: i + 1 }, times)))
  expect average_percent_off(endings).abs() < 3.0
  expect endings.count(it => it.is_within_margin()) == within_margin
}

// Of the blocks of six patches, whatever their shape, the one whose needles have most crossings.
fn brightest_six(readings: [Reading]) -> Block {
  blocks = cloth.patches.flat_map(start => cloth.patches.map(end => Block { start, end }))
  sixes = blocks.filter(it => it.start == it.top_left() and it.patches().size == 6)
  sixes.sorted_by(it => -it.patches().sum(patch => estimate.tally(readings, patch).crossings))[0]
}

test "two scatters all over and a drag across the brightest six come out 11% short, uncautioned" {
  set_time_limit(4m)
  endings = List.filled_by(300, i => {
    var played = scattered_all_over(Puzzle { kind: :skein, number: i + 1 }, 2)
    _ = played.scatter(brightest_six(played.readings), :any_way)
    Ending.of(played)
  })

  expect average_percent_off(endings).is_near(-11.0, 0.5)
  expect endings.count(it => it.is_within_margin()) == 173
  expect not endings.any(it => it.is_cautioned())
}

test "two scatters all over and a click on each of the ten darkest come out as README.md says" {
  set_time_limit(4m)
  endings = List.filled_by(300, i => {
    var played = scattered_all_over(Puzzle { kind: :skein, number: i + 1 }, 2)
    darkest_first = cloth.patches.sorted_by(patch => glow(played.readings, patch, :average))
    for patch in darkest_first[..10] { _ = played.scatter(Block.of(patch), :any_way) }
    Ending.of(played)
  })

  expect average_percent_off(endings).is_near(22.0, 0.5)
  expect endings.count(it => it.is_within_margin()) == 105
  expect endings.all(it => it.is_cautioned())
}

test "aiming half of the needles along combed thread comes out as README.md says, uncautioned" {
  set_time_limit(4m)
  endings = List.filled_by(300, i => {
    chosen = Puzzle { kind: :combed, number: i + 1 }
    nearest_on_slider = (chosen.thread().grain().angle() + 7) / 15 * 15 % 180
    var played = scattered_all_over(chosen, 6)
    for _ in 0..6 { _ = played.scatter(cloth.whole, :one_way(nearest_on_slider)) }
    Ending.of(played)
  })

  expect average_percent_off(endings).is_near(-24.0, 0.5)
  expect endings.count(it => it.is_within_margin()) == 15
  expect not endings.any(it => it.is_cautioned())
}
