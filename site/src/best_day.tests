import json
import test_tabs { BrowserTab }
import ./playing { best_scores, cut_poorly, open_game, see_result, warns_of_seen_thread }
import ./playing_days {
  card, good_card, hurry_through, move_on, open_day, play_thread_well, play_well, warns_of_seen_day,
}
import ./rules/puzzle { Kind, Puzzle }
import ./rules/scores { Scores }

with test_tabs

test "a day with a thread that was seen says so throughout, and only its other threads count" {
  set_time_limit(3m)
  tab = open_game(kind: :decoys, number: 2)
  cut_poorly(tab)
  expect see_result(tab) == 0
  tab.visit("/?day=2")
  for place, kind in Kind.all {
    expect warns_of_seen_day(tab) and warns_of_seen_thread(tab) == (kind == :decoys)
    play_thread_well(tab, place)
    expect warns_of_seen_day(tab) and warns_of_seen_thread(tab) == (kind == :decoys)
    move_on(tab)
  }

  expect card(tab) == good_card and warns_of_seen_day(tab) and not warns_of_seen_thread(tab)
  expect best_scores(tab) == [90, 82, 95, 0, 92, 100].map(it => "Best {it}") + ["Not tried"]
}

test "another tab's cut spoils a day only if the day has still to cut that thread" {
  set_time_limit(3m)
  (kind, is_spoiled, bests) =
    each((Kind.thimble, true, "Best 50, Not tried"), (Kind.skein, false, "Best 100, Best 549"))
  tab = open_day()
  play_well(tab, to: 4)
  play_thread_well(tab, 4)
  cut_poorly(open_game(kind: kind, number: 2))
  expect warns_of_seen_day(tab) == is_spoiled
  move_on(tab)
  play_well(tab, from: 5)
  expect card(tab) == good_card and warns_of_seen_day(tab) == is_spoiled
  expect best_scores(tab)[5..].join(", ") == bests
}

test "a total is recorded at the sixth cut, and a worse day doesn't replace a better" {
  set_time_limit(2m)
  (earlier, later) = each(("169", "Best 170"), ("171", "Best 171"))
  tab = open_day()
  tab.store(:local, "best-day", earlier)
  hurry_through(tab, 5)
  expect best_scores(tab)[6] == "Best {earlier}"
  cut_poorly(tab)
  expect best_scores(tab)[6] == later
  expect best_scores(open_game())[6] == later
}

test "of two tabs that race through one day, neither counts once each has been second" {
  set_time_limit(3m)
  (first, second) = (open_day(), open_day())
  hurry_through(first, 1)
  expect warns_of_seen_day(second) and not warns_of_seen_day(first)
  hurry_through(second, 2)
  expect warns_of_seen_day(first)
  hurry_through(first, 5)
  hurry_through(second, 4)
  for tab in [first, second] {
    expect card(tab)[0] == "170 of 600"
      and warns_of_seen_day(tab)
      and best_scores(tab)[6] == "Not tried"
  }
}

test "a day doesn't count in a tab that never heard of the first cut of its last thread" {
  set_time_limit(2m)
  (other, asleep) = (open_game(kind: :thimble, number: 2, browser: "other"), open_day())
  cut_poorly(other)
  hurry_through(asleep, 5)
  asleep.store(:local, "best-scores", other.stored(:local, "best-scores"), is_heard: false)
  hurry_through(asleep, 1)
  expect warns_of_seen_day(asleep) and best_scores(asleep)[6] == "Not tried"
}

test "a seen thread spoils a day, even if the day's own cuts push it off the list of 1,000" {
  set_time_limit(2m)
  var full = Scores()
  _ = full.record(Puzzle { kind: :thimble, number: 2 }, 14)
  for number in 3..=1001 { _ = full.record(Puzzle { kind: :skein, number }, 14) }
  tab = open_day()
  tab.store(:local, "best-scores", json.encode(full))
  expect warns_of_seen_day(tab)
  hurry_through(tab, 1)
  tab.reload()
  hurry_through(tab, 5)
  expect best_scores(tab)[6] == "Not tried" and warns_of_seen_day(tab)
}
