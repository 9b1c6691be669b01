import random
import test_tabs { BrowserTab, css, open_blank_tab }
import ./drawing/layout { Place }
import ./playing {
  best_scores, canvas, choose, cut_poorly, cut_well, draft, middle_of, needle_count, on_screen,
  open_game, pin, scatter_all_over, see_result, set_guess, tape_x, text_of,
}
import ./playing_days {
  at_start, card, good_card, hurry_through, move_on, open_day, play_well, standing,
  warns_of_seen_day,
}
import ./rules/puzzle { Kind }

with test_tabs

test "a reload keeps the round in hand, goes on from a cut, and gives the same card" {
  set_time_limit(3m)
  tab = open_day()
  always(
    () => not warns_of_seen_day(tab),
    () => {
      play_well(tab, to: 1)
      scatter_all_over(tab, 2)
      tab.reload()
      expect needle_count(tab) == 24
      expect text_of(tab, "#points, #handfuls") == "90 points so far | 23 handfuls left in the day."

      scatter_all_over(tab, 3)
      cut_well(tab, :combed)
      expect tab.is_visible("The thread unwinds…")
      tab.reload()
      expect text_of(tab, ".label h2") == "Crowded corner"
      expect tab.is_visible("A long thread lies tangled under this cloth.")
      expect standing(tab)
        == "Thread 3 of 6 | 172 points so far | 20 handfuls left in the day. | This thread may take 10."

      play_well(tab, from: 2)
      before = tab.screen()
      tab.reload()
      expect tab.screen() == before and card(tab) == good_card
    },
  )

  expect best_scores(tab)[6] == "Best 549"
}

test "a reload after the sixth cut goes on to the card" {
  set_time_limit(2m)
  tab = open_day()
  hurry_through(tab, 5)
  cut_well(tab, :thimble)
  tab.reload()
  expect card(tab)[0] == "220 of 600" and best_scores(tab)[6] == "Best 220"
}

test "a day from the list is kept from its start, and by its own link or by none" {
  tab = open_game()
  scatter_all_over(tab, 1)
  choose(tab, "A day's work")
  number = text_of(tab, ".label span").replace("No. ", "")
  tab.reload()
  expect standing(tab) == at_start and text_of(tab, ".label span") == "No. {number}"

  scatter_all_over(tab, 1)
  tab.click("Make your guess")
  pin(tab, "B2")
  before = text_of(tab, ".sheet")
  for address in ["/?day={number}", "/", "/?day=0", "/?kind=combed&thread=9&day={number}"] {
    tab.visit(address)
    expect text_of(tab, ".sheet") == before
  }
}

test "playing another link in a day's tab doesn't refill its pincushion" {
  tab = open_day()
  scatter_all_over(tab, 3)
  tab.visit(each("/?day=3", "/?kind=skein&thread=2", "/?kind=combed&thread=9"))
  expect text_of(tab, "#length .figure") == "Unknown"
  scatter_all_over(tab, 1)
  if each(false, true) { cut_poorly(tab) }

  tab.visit("/?day=2")
  expect text_of(tab, "#handfuls") == "27 handfuls left in the day." and needle_count(tab) == 36
}

test "a half-played round from before there were days is kept, until a day is played in its tab" {
  tab = open_blank_tab()
  tab.store(
    :tab,
    "unfinished-round",
    `{"puzzle":{"kind":"corner","number":7},"throws":[{"block":{"start":{"column":0,"row":0},"end":{"column":5,"row":3}},"fall":"any_way"}],"draft":{"ribbon":0,"grain":90},"wants_to_guess":false,"is_one_way":false,"needle_angle":0}`,
  )
  tab.visit("/?day=2")
  expect standing(tab) == at_start
  tab.visit("/")
  expect text_of(tab, ".label header > *, #handfuls") == "Crowded corner | No. 7 | 9 handfuls left"
  tab.visit("/?day=2")
  scatter_all_over(tab, 1)
  tab.visit("/")
  expect text_of(tab, "#handfuls") == "29 handfuls left in the day."
}

// Something that might be tried to get a handful back.
type Trick = reload | own_link | other_day | same_thread | go_back | keep_playing

fn try_trick(tab: BrowserTab, trick: Trick, kind: Kind) {
  match trick {
    :reload => tab.reload()
    :own_link => tab.visit("/?day=2")
    :other_day | :same_thread => {
      tab.visit(if trick == :other_day { "/?day=3" } else { "/?kind={kind.name}&thread=2" })
      if tab.is_visible("Scatter all over") { scatter_all_over(tab, 1) }
      tab.visit("/?day=2")
    }
    :go_back => {
      tab.visit("/?day=4")
      tab.back()
    }
    :keep_playing => {
      choose(tab, "A day's work")
      tab.click("Keep playing")
    }
  }
}

test "whatever is tried in its tab, a day's handfuls are those of a heap that only shrinks" {
  set_time_limit(4m)
  var rng = random.new(each(1..=2)), heap = 30, points = 0
  var tricks: List<Trick> = Trick.all
  rng.shuffle(edit tricks)
  tab = open_day()
  tab.set_reduced_motion(true)
  for place, kind in Kind.all {
    most = min(heap, [12, 12, 10, 10, 10, 3][place])
    thrown = min(most, 1 + rng.below(12))
    scatter_all_over(tab, thrown)
    heap -= thrown
    try_trick(tab, tricks[place], kind)
    expect text_of(tab, "#place, #points") == "Thread {place + 1} of 6 | {points} points so far"
    expect text_of(tab, "#handfuls") == "{heap.with_noun("handful", "handfuls")} left in the day."
    expect needle_count(tab) == 12 * thrown
      and tab.is_visible("Scatter all over") == (thrown < most)

    cut_poorly(tab)
    points += [14, 33, 20, 0, 53, 50][place]
    if rng.chance(0.5) { move_on(tab) } else { try_trick(tab, Trick.all[rng.below(5)], kind) }
  }

  expect text_of(tab, "#score, #unspent")
    == "170 of 600 | {heap.with_noun("handful", "handfuls")} unspent."
}

test "a day goes on spending its handfuls in a browser that can't save" {
  tab = open_day()
  tab.set_storage_full(true)
  scatter_all_over(tab, 2)
  hurry_through(tab, 1)
  scatter_all_over(tab, 1)
  expect text_of(tab, "#points, #handfuls") == "14 points so far | 27 handfuls left in the day."
}

// The page saved these in January 2027. They stand for what players have, so don't update them.
const old_round = `{"puzzle":{"kind":"corner","number":7},"throws":[{"block":{"start":{"column":0,"row":0},"end":{"column":5,"row":3}},"fall":{"one_way":45}}],"draft":{"ribbon":0,"grain":90},"wants_to_guess":false,"is_one_way":true,"needle_angle":45}`
const old_days = `{"all":[{"puzzle":{"kind":"combed","number":2},"throws":[{"block":{"start":{"column":0,"row":0},"end":{"column":5,"row":3}},"fall":"any_way"},{"block":{"start":{"column":0,"row":0},"end":{"column":5,"row":3}},"fall":"any_way"}],"draft":{"ribbon":0,"grain":90},"wants_to_guess":false,"is_one_way":false,"needle_angle":0,"day":{"number":2,"cuts":[{"handfuls":5,"points":90,"was_first":true}],"is_spoiled":false}}],"latest":2}`
const old_scores = `{"by_kind":{"skein":90},"seen":[{"kind":"skein","number":2}]}`

test "a round, a day and a best score that an earlier page saved all open as they were left" {
  set_time_limit(2m)
  tab = open_blank_tab()
  tab.store(:tab, "unfinished-round", old_round)
  tab.store(:tab, "unfinished-days", old_days)
  tab.store(:local, "best-scores", old_scores)
  shown = ".label header > *, [aria-pressed=true], .falls output, #length .figure"
  tab.visit("/")
  expect text_of(tab, shown) == "Crowded corner | No. 7 | One way | 45° | 7.2 m ± 1.9 m"
  expect text_of(tab, "#handfuls") == "9 handfuls left"

  tab.visit("/?day=2")
  expect text_of(tab, shown) == "Combed | No. 2 | At random | 9.4 m ± 2.4 m"
  expect text_of(tab, "#place, #points, #handfuls, .seen")
    == "Thread 2 of 6 | 90 points so far | 23 handfuls left in the day."
  expect best_scores(tab)[0] == "Best 90"
}

test "a finger that's still on the picture at the cut makes no guess at the next thread" {
  set_time_limit(2m)
  tab = open_day()
  set_guess(tab, 159, 144, "D2")
  resting = on_screen(tab, each(Place { x: tape_x(15.9), y: 654.0 }, middle_of("D2")))
  tab.finger_down(canvas, resting.x, resting.y)
  tab.press_in("Cut the ribbon", "enter")
  tab.finger_move(canvas, resting.x - 100.0, resting.y)
  tab.finger_up()
  expect see_result(tab) == 90
  move_on(tab)
  tab.click("Make your guess")
  expect draft(tab) == "0.0 m, 90°, Click the cloth to pin it."
}
