import test_tabs { BrowserTab, css }
import ./playing { best_scores, choose, cut_poorly, needle_count, pin, scatter_all_over, text_of }
import ./playing_days { at_start, hurry_through, open_day, play_well, standing, warns_of_seen_day }

with test_tabs

fn is_asked(tab: BrowserTab) -> Bool { tab.is_visible("Leave this day?") }

test "Keep playing changes nothing, and Leave ends the day but not its cuts" {
  set_time_limit(2m)
  tab = open_day()
  play_well(tab, to: 1)
  scatter_all_over(tab, 1)
  before = tab.screen()
  choose(tab, "Three knots")
  expect is_asked(tab)
  tab.click("Keep playing")
  expect tab.screen() == before and needle_count(tab) == 12
  expect text_of(tab, "#points, #handfuls") == "90 points so far | 24 handfuls left in the day."

  choose(tab, "Three knots")
  tab.click("Leave")
  expect text_of(tab, "#place, .label h2, #handfuls, dialog") == "Three knots | 10 handfuls left"
  tab.reload()
  expect text_of(tab, "#place, #handfuls") == "12 handfuls left"
  expect best_scores(tab) == ["Best 90"] + List<Text>.filled(6, "Not tried")
  tab.visit("/?day=2")
  expect standing(tab) == at_start and warns_of_seen_day(tab)
}

type Moment =
  | untouched
  | pinned
  | thrown
  | unwinding
  | second_thread
  | sixth_thread
  | sixth_cut
  | at_card

fn reach(tab: BrowserTab, moment: Moment) {
  match moment {
    :untouched => {}
    :pinned => {
      tab.click("Make your guess")
      pin(tab, "B2")
    }
    :thrown => scatter_all_over(tab, 1)
    :unwinding => cut_poorly(tab)
    :second_thread => hurry_through(tab, 1)
    :sixth_thread => hurry_through(tab, 5)
    :sixth_cut => {
      hurry_through(tab, 5)
      cut_poorly(tab)
    }
    :at_card => hurry_through(tab, 6)
  }
}

test "the list asks only from a day's first throw or cut until its sixth cut" {
  set_time_limit(2m)
  (tab, moment) = (open_day(), each(Moment.all))
  reach(tab, moment)
  choose(tab, "A day's work")
  expect is_asked(tab) == (moment is :thrown | :unwinding | :second_thread | :sixth_thread)
  if is_asked(tab) { tab.click("Leave") }
  expect standing(tab) == at_start and text_of(tab, ".label span") != "No. 2"
  tab.visit("/?day=2")
  expect standing(tab) == at_start
}

test "leaving one day doesn't end another that was set aside, or bring it back" {
  tab = open_day()
  scatter_all_over(tab, 2)
  tab.visit("/?day=3")
  choose(tab, "Combed")
  tab.reload()
  expect text_of(tab, "#place, #handfuls") == "12 handfuls left"
  tab.visit("/?day=2")
  expect text_of(tab, "#handfuls") == "28 handfuls left in the day."
}

test "the question starts at Keep playing, which Escape also chooses" {
  tab = open_day()
  scatter_all_over(tab, 1)
  before = tab.screen()
  tab.press_in("Threads", "enter")
  tab.press("enter")
  expect is_asked(tab) and tab.is_focused("Keep playing")
  tab.press(each("enter", "escape"))
  expect tab.screen() == before and tab.is_focused("Threads")
}
