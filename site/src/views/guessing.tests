import test_tabs { css, wait }
import ../drawing/layout { Place }
import ../playing { color, drag, drag_across, open_game, pin, tape_x, text_of, throw }

with test_tabs

test "the ribbon can't be cut until it's pulled out and the knot is pinned" {
  tab = open_game()
  tab.click("Make your guess")
  expect tab.is_disabled("Cut the ribbon")
  drag_across(tab, "A1", "E3")
  expect text_of(tab, "#pin") == "Pinned in E3"
  expect text_of(tab, "#advice") == "Pull out the ribbon before you cut it."
  expect tab.is_disabled("Cut the ribbon")
  tab.type("Length of the ribbon", "123000")
  expect text_of(tab, "#ribbon") == "12.3 m"
  expect tab.is_enabled("Cut the ribbon")
}

test "the ribbon follows a drag along the tape, and stops at its ends" {
  tab = open_game()
  tab.click("Make your guess")
  reel = Place { x: tape_x(0.0), y: 654.0 }
  drag(tab, reel, Place { x: 1000.0, y: 300.0 })
  expect text_of(tab, "#ribbon") == "25.0 m"
    and text_of(tab, "#pin") == "Click the cloth to pin it."
  drag(tab, reel, Place { x: -5.0, y: 654.0 })
  expect text_of(tab, "#ribbon") == "0.0 m"
  drag(tab, reel, Place { x: tape_x(14.0), y: 654.0 })
  expect text_of(tab, "#ribbon") == "14.0 m"
  wait(200ms)
  expect color(tab, Place { x: tape_x(13.0), y: 645.0 }).a == 255
  expect color(tab, Place { x: tape_x(15.0), y: 645.0 }).a == 0
}

test "going back to scatter keeps the guess, and pinning costs no needles" {
  tab = open_game()
  tab.click("Make your guess")
  pin(tab, "B2")
  tab.type("Angle of the grain", "35")
  tab.click("Scatter more")
  expect text_of(tab, "#handfuls") == "12 handfuls left"
  throw(tab, "D4", "D4")
  tab.click("Make your guess")
  expect text_of(tab, "#pin") == "Pinned in B2" and tab.value("Angle of the grain") == "35"
}

test "the chalk lines turn to the angle that's chosen" {
  tab = open_game()
  tab.click("Make your guess")
  tab.type("Angle of the grain", "30")
  wait(200ms)
  is_chalk = [30.0, 150.0].map(degrees => List.filled_by(12, i => {
    seen = color(tab, layout.patchwork.middle() + layout.heading(degrees) * (20.0 + 3.0 * F64(i)))
    seen.g > 150 and seen.g > seen.r + 40
  }))

  expect is_chalk[0].count(it => it) >= 5 and not is_chalk[1].has(true)
}

test "after the last handful, it's time to guess" {
  set_time_limit(2m)
  tab = open_game()
  for _ in 0..11 { throw(tab, "A1", "F4") }
  expect text_of(tab, "#handfuls") == "1 handful left"
  throw(tab, "A1", "F4")
  expect tab.texts(css(".step h2")) == ["Make your guess"]
  expect not tab.is_visible("Scatter more")
}
