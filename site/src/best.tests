import json
import random
import test_tabs { BrowserTab, css, open_blank_tab, wait }
import ./playing {
  best_scores, choose, cut_poorly, cut_well, guess, open_game, scatter_all_over, see_result,
  text_of, warns_of_seen_thread,
}
import ./rules/puzzle { Kind, Puzzle }

with test_tabs

test "the best score is kept through a reload, and a worse one doesn't replace it" {
  tab = open_game()
  guess(tab, 140, 170, "C3")
  tab.visit("/?kind=skein&thread=2")
  cut_poorly(tab)
  expect best_scores(tab) == ["Best 47"] + List<Text>.filled(6, "Not tried")
  tab.visit("/?kind=skein&thread=3")
  guess(tab, 106, 162, "A1")
  expect best_scores(tab)[0] == "Best 75"
}

test "rounds that overlap in three tabs keep the best score of each kind" {
  set_time_limit(2m)
  (better, worse, other_kind) = (open_game(), open_game(number: 2), open_game(kind: :combed))
  guess(better, 157, 170, "C3")
  guess(other_kind, 140, 170, "C3")
  cut_poorly(worse)
  points = see_result(other_kind)
  for tab in [better, worse, other_kind] {
    expect best_scores(tab)[..3] == ["Best 65", "Best {points}", "Not tried"]
  }
}

test "a second cut of a thread is scored but doesn't count, and other threads still do" {
  set_time_limit(2m)
  tab = open_game(number: 2)
  expect not warns_of_seen_thread(tab)
  cut_poorly(tab)
  expect see_result(tab) == 14 and not warns_of_seen_thread(tab)
  tab.reload()
  warned_at_once = warns_of_seen_thread(tab)
  cut_well(tab)
  expect see_result(tab) == 90
  expect best_scores(tab)[0] == "Best 14"
  expect warned_at_once and warns_of_seen_thread(tab)

  tab.visit("/?kind=combed&thread=2")
  guess(tab, 149, 25, "F4")
  expect see_result(tab) == 75 and not warns_of_seen_thread(tab)
  expect best_scores(tab)[..2] == ["Best 14", "Best 75"]
  tab.visit("/?kind=skein&thread=3")
  guess(tab, 106, 162, "A1")
  expect see_result(tab) == 75 and not warns_of_seen_thread(tab)
  expect best_scores(tab)[..2] == ["Best 75", "Best 75"]
}

test "of two tabs on one thread, the first to cut is the one that counts" {
  set_time_limit(2m)
  (first, second) = (open_game(number: 2), open_game(number: 2))
  for tab in [first, second] { scatter_all_over(tab, 1) }
  cut_poorly(first)
  expect see_result(first) == 14
  cut_well(second)
  expect see_result(second) == 90
  for tab in [first, second] { expect best_scores(tab)[0] == "Best 14" }
  expect warns_of_seen_thread(second) and not warns_of_seen_thread(first)
}

test "a round that's left without a cut doesn't make its thread seen" {
  tab = open_game(number: 2)
  scatter_all_over(tab, 1)
  choose(tab, "Combed")
  tab.visit("/?kind=skein&thread=2")
  expect not warns_of_seen_thread(tab)
  cut_well(tab)
  expect see_result(tab) == 90 and not warns_of_seen_thread(tab)
  expect best_scores(tab)[0] == "Best 90"
}

test "the line shows at every stage of a repeat, and at no moment of a first cut" {
  set_time_limit(2m)
  tab = open_game(number: 2)
  for is_repeat in [false, true] {
    always(
      () => warns_of_seen_thread(tab) == is_repeat,
      () => {
        scatter_all_over(tab, 1)
        cut_poorly(tab)
        wait(500ms)
        tab.click("Skip to the result")
      },
    )
    tab.reload()
  }

  cut_well(tab)
  _ = see_result(tab)
  tab.click("Another like this")
  expect not warns_of_seen_thread(tab)
}

test "a thread is seen however it was reached" {
  tab = open_game()
  choose(tab, "Combed")
  number = text_of(tab, ".label span").replace("No. ", "")
  cut_poorly(tab)
  _ = see_result(tab)
  tab.visit("/?thread=0{number}&kind=combed")
  expect warns_of_seen_thread(tab)
}

test "a cut doesn't count in a tab that never heard of the first one" {
  (first, asleep) = (open_game(number: 2, browser: "other"), open_game(number: 2))
  cut_poorly(first)
  _ = see_result(first)
  asleep.store(:local, "best-scores", first.stored(:local, "best-scores"), is_heard: false)
  cut_well(asleep)
  expect see_result(asleep) == 90 and warns_of_seen_thread(asleep)
  expect best_scores(asleep)[0] == "Best 14"
}

test "best scores that were saved before threads were remembered stay" {
  tab = open_blank_tab()
  tab.store(:local, "best-scores", `{"by_kind":{"skein":47,"corner":80}}`)
  tab.visit("/?kind=skein&thread=2")
  cut_poorly(tab)
  expect see_result(tab) == 14 and not warns_of_seen_thread(tab)
  tab.reload()
  expect warns_of_seen_thread(tab) and best_scores(tab)[..3] == ["Best 47", "Not tried", "Best 80"]
}

test "the earliest of 1,000 saved threads is still seen" {
  var full = Scores()
  for number in 2..=1001 { _ = full.record(Puzzle { kind: :skein, number }, 14) }
  tab = open_blank_tab()
  tab.store(:local, "best-scores", json.encode(full))
  tab.visit("/?kind=skein&thread=2")
  expect warns_of_seen_thread(tab)
  cut_well(tab)
  expect see_result(tab) == 90 and best_scores(tab)[0] == "Best 14"
}

// These share a kind or a number, and the first and the last are tangled by the same recipe.
const threads = [
  Puzzle { kind: :skein, number: 2 },
  Puzzle { kind: :skein, number: 3 },
  Puzzle { kind: :combed, number: 2 },
  Puzzle { kind: :thimble, number: 2 },
]

// A tab's round. `was_first` is none until it's cut.
data Seat { tab: BrowserTab, browser: Text, thread: Puzzle, was_first: Bool? = none }

data Cut { browser: Text, thread: Puzzle, points: Int }

fn first_cut(cuts: [Cut], browser: Str, thread: Puzzle) -> Cut? {
  cuts.first_where(it => it.browser == browser and it.thread == thread)
}

fn plain_best(cuts: [Cut], browser: Str, kind: Kind) -> Text {
  firsts = threads.filter(it => it.kind == kind).filter_map(it => first_cut(cuts, browser, it))
  firsts.map(it => it.points).max().map(points => "Best {points}") else "Not tried"
}

test "however rounds overlap, the best scores are those of each browser's first cuts" {
  set_time_limit(3m)
  var rng = random.new(each(1..=3)), cuts = List<Cut>()
  var seats = ["tab", "tab", "other"].map(browser => Seat {
    tab: open_game(number: 2, browser: browser),
    browser,
    thread: threads[0],
  })

  for _ in 0..12 {
    edit seat = seats[rng.below(3)]
    if seat.was_first is none and rng.chance(0.8) {
      seat.was_first = first_cut(cuts, seat.browser, seat.thread) is none

      // Later ribbons are nearer the truth, so a cut that shouldn't count is likely to show.
      guess(seat.tab, 80 + 10 * cuts.size, 144, "D2")
      points = see_result(seat.tab)
      cuts.push(Cut { browser: seat.browser, thread: seat.thread, points })
      bests = Kind.all.map(kind => plain_best(cuts, seat.browser, kind))
      expect best_scores(seat.tab) == bests + ["Not tried"]
    } else {
      (seat.thread, seat.was_first) = (threads[rng.below(threads.size)], none)
      seat.tab.visit("/?kind={seat.thread.kind.name}&thread={seat.thread.number}")
    }

    for other in seats {
      would_count = other.was_first else (first_cut(cuts, other.browser, other.thread) is none)
      expect warns_of_seen_thread(other.tab) != would_count
    }
  }
}
