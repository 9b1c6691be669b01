// The question that comes before a far-off ribbon is cut.
import test_tabs { BrowserTab, css }
import ../drawing/layout { Place }
import ../playing {
  best_scores, canvas, cut_poorly, draft, guess, has_no_warning, needle_count, notebook_length,
  on_screen, open_game, open_skein, press_cut, question, scatter_all_over, see_result, set_guess,
  tape_x, text_of, too_long, too_short, warns_of_seen_thread,
}
import ../playing_days { move_on, open_day }

with test_tabs

test "a short ribbon brings the question, and Measure again goes back to the guess" {
  set_time_limit(2m)
  tab = open_skein()
  press_cut(tab, 16, 144, "D2")
  expect question(tab) == too_short
  tab.click("Measure again")
  expect question(tab) == "" and draft(tab) == "1.6 m, 144°, Pinned in D2"
  expect best_scores(tab)[0] == "Not tried" and needle_count(tab) == 144

  tab.type("Length of the ribbon", "159000")
  tab.click("Cut the ribbon")
  expect question(tab) == "" and see_result(tab) == 90
  expect best_scores(tab)[0] == "Best 90" and has_no_warning(tab)
}

test "a long ribbon brings the question each time, and Cut anyway is an ordinary cut" {
  set_time_limit(2m)
  tab = open_skein()
  press_cut(tab, 250, 144, "D2")
  expect question(tab) == too_long
  tab.click("Measure again")
  tab.click("Cut the ribbon")
  expect question(tab) == too_long
  tab.click("Cut anyway")
  expect see_result(tab) == 40 and tab.has_text(css(".results #length"), "0 of 50")
  expect best_scores(tab)[0] == "Best 40" and has_no_warning(tab)
  tab.reload()
  expect warns_of_seen_thread(tab)
}

test "only a ribbon beyond the marks brings the question, and the chalk and pin never do" {
  set_time_limit(2m)
  (ribbon, grain, knot, asked, score) = each(
    (70, 144, "D2", too_short, 40),
    (90, 144, "D2", "", 40),
    (225, 144, "D2", "", 40),
    (159, 54, "F4", "", 50),
  )
  tab = open_skein()
  press_cut(tab, ribbon, grain, knot)
  expect question(tab) == asked
  if asked != "" { tab.click("Cut anyway") }
  expect see_result(tab) == score
}

test "the marks follow the notebook, and not the hidden thread" {
  set_time_limit(2m)

  // The thread is 15.9 m long, so its own marks would be near 8.0 m and 23.9 m.
  (ribbon, asked) = each((87, too_short), (88, ""), (250, ""))
  tab = open_game(number: 2)
  scatter_all_over(tab, 5)
  expect notebook_length(tab) == "17.5 m"
  press_cut(tab, ribbon, 144, "D2")
  expect question(tab) == asked and tab.is_visible("The thread unwinds…") == (asked == "")
}

test "nothing is asked that the needles can't tell, so the question can't measure the thread" {
  set_time_limit(2m)
  (throws, ribbon) = each((0, 1), (0, 250), (1, 250))
  tab = open_game(number: 2)
  scatter_all_over(tab, throws)
  press_cut(tab, ribbon, 144, "D2")
  expect question(tab) == "" and see_result(tab) == 40
}

test "the question starts at Measure again, which Escape also chooses" {
  set_time_limit(2m)
  tab = open_skein()
  set_guess(tab, 16, 144, "D2")
  tab.focus("Angle of the grain")
  tab.press("tab")
  for key in ["enter", "escape"] {
    expect tab.is_focused("Cut the ribbon")
    tab.press("enter")
    expect question(tab) == too_short and tab.is_focused("Measure again")
    tab.press(key)
    expect question(tab) == "" and draft(tab) == "1.6 m, 144°, Pinned in D2"
  }

  for key in ["enter", "tab", "enter"] { tab.press(key) }
  expect tab.is_focused("Skip to the result")
}

test "in a day, a reload drops the question at no cost, and Cut anyway moves the day on once" {
  set_time_limit(2m)
  tab = open_day()
  scatter_all_over(tab, 5)
  press_cut(tab, 16, 144, "D2")
  expect question(tab) == too_short
  tab.reload()
  expect question(tab) == "" and draft(tab) == "1.6 m, 144°, Pinned in D2"
  expect text_of(tab, "#place, #points, #handfuls")
    == "Thread 1 of 6 | 0 points so far | 25 handfuls left in the day."
  expect needle_count(tab) == 60
  guess(tab, 159, 144, "D2")
  expect see_result(tab) == 90 and has_no_warning(tab)

  move_on(tab)
  scatter_all_over(tab, 5)
  press_cut(tab, 250, 25, "A1")
  expect question(tab) == too_long
  tab.click("Cut anyway")
  expect see_result(tab) == 32 and has_no_warning(tab)
  expect text_of(tab, "#points, #handfuls") == "122 points so far | 20 handfuls left in the day."
  move_on(tab)
  expect text_of(tab, "#place, .label h2") == "Thread 3 of 6 | Crowded corner"
}

test "a thread that another tab cuts while the question shows has been seen" {
  set_time_limit(2m)
  (asked, other) = (open_skein(), open_game(number: 2))
  press_cut(asked, 250, 144, "D2")
  expect question(asked) == too_long and has_no_warning(other)
  cut_poorly(other)
  asked.click("Cut anyway")
  expect see_result(asked) == 40 and warns_of_seen_thread(asked)
  expect best_scores(asked)[0] == "Best 14"
}

test "a finger that's still on the ribbon can't pull it while the question shows" {
  set_time_limit(2m)
  tab = open_skein()
  set_guess(tab, 16, 144, "D2")
  end = on_screen(tab, Place { x: tape_x(1.6), y: 654.0 })
  tab.finger_down(canvas, end.x, end.y)
  tab.press_in("Cut the ribbon", "enter")
  tab.finger_move(css("dialog"), 0.0, 0.0)
  tab.finger_up()
  expect question(tab) == too_short
  tab.press("escape")
  expect draft(tab) == "1.6 m, 144°, Pinned in D2"
}
