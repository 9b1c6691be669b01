import test_tabs { css, open_tab, wait }
import ./playing { canvas, choose, guess, open_game, open_phone, scatter_all_over, text_of, throw }
import ./playing_days { hurry_through, open_day }

with test_tabs

test "the page opens on a blue cloth" {
  tab = open_tab("/")
  wait(100ms)
  expect tab.texts(css("h1")) == ["Needles on a Hidden Thread"]
  color = tab.color_at(css("canvas"), 100.0, 100.0)
  expect color.b > color.r + 40
}

test "a whole round fits a phone, and the next one starts with the cloth in view" {
  tab = open_game()
  tab.resize(360, 640)
  tab.click("One way")
  tab.click("Scatter all over")
  expect not tab.overflows_horizontally(css("html"))
  guess(tab, 140, 170, "C3")
  tab.click("Skip to the result")
  expect not tab.overflows_horizontally(css("html"))
  tab.click("Next: Combed")
  wait(1s)
  expect tab.bounding_box(canvas).y > -1.0
}

test "random clicks and keys never break the page" {
  set_time_limit(3m)
  tab = open_game()
  throw(tab, "A1", "C3")
  if each(false, true) { guess(tab, 140, 170, "C3") }
  tab.run_random_steps(40)
}

test "on a phone that's held sideways, a swipe at the edge scrolls to the buttons" {
  tab = open_game()
  tab.resize(844, 390)
  tab.reload()
  wait(300ms)
  (page, scrolled) = (css(".page"), -tab.bounding_box(css(".page")).y)
  tab.finger_down(page, 40.0, scrolled + 380.0)
  tab.finger_move(page, 40.0, scrolled + 10.0)
  tab.finger_up()
  expect text_of(tab, "#handfuls") == "12 handfuls left"
  expect tab.bounding_box("Scatter all over").y < 350.0
}

test "on a large phone that's held sideways, the whole picture is in view from cut to result" {
  set_time_limit(2m)
  (width, height) = each((932, 340), (915, 330), (896, 360), (844, 340), (1024, 400))
  tab = open_phone("/?kind=skein&thread=2", width, height)
  scatter_all_over(tab, 5)
  guess(tab, 159, 144, "D2")
  for is_unwinding in [true, true, false] {
    expect tab.is_visible("The thread unwinds…") == is_unwinding
    picture = tab.bounding_box(canvas)
    expect picture.y > -1.0 and picture.y + picture.height <= F64(height)
    wait(6s)
  }

  expect text_of(tab, "#score") == "90 of 100"
}

// The picture takes every touch, so the page can only be scrolled from somewhere else.
test "in a window of any size, the picture leaves a finger's breadth to scroll by" {
  set_time_limit(2m)
  tab = open_game()
  var filled = List<(Int, Int)>()
  for width in [320, 390, 568, 667, 768, 844, 895, 896, 1024, 1280] {
    for height in [260, 320, 390, 500, 640, 800, 1024] {
      tab.resize(width, height)
      picture = tab.bounding_box(canvas)
      spare = max(F64(width) - picture.width, F64(height) - picture.height)
      if spare < 44.0 { filled.push((width, height)) }
    }
  }

  expect filled == []
}

test "a whole day fits a phone, and each thread and the card start in view" {
  set_time_limit(3m)
  (width, height) = each((320, 568), (844, 390))
  tab = open_day()
  tab.resize(width, height)
  tab.tap("Scatter all over")
  choose(tab, "A day's work")
  question = tab.bounding_box(css("dialog.confirm"))
  expect question.x >= 0.0 and question.x + question.width <= F64(width)
  tab.tap("Keep playing")
  for _ in 0..6 {
    expect not tab.overflows_horizontally(css("html, .standing"))
    hurry_through(tab, 1)
    wait(1s)
    expect tab.bounding_box(css("canvas, .day-card")).y > -1.0
  }

  expect not tab.overflows_horizontally(css("html, .day-card, .day-card div"))
  tab.tap("Another day")
  wait(1s)
  expect tab.bounding_box(canvas).y > -1.0
}

test "random clicks and keys never break a day" {
  set_time_limit(3m)
  tab = open_day()
  hurry_through(tab, each(1, 6))
  tab.run_random_steps(40)
}
