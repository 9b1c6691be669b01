import test_tabs { BrowserTab, css }
import ../playing { open_game, open_phone, outwait_double_click, scatter_all_over, text_of, throw }

with test_tabs

fn is_highlighted(tab: BrowserTab) -> Bool {
  tab.count(css("button.primary", text: "Make your guess")) == 1
}

test "Make your guess can always be pressed, and is highlighted after four scatters all over" {
  tab = open_game()
  for throws in 0..=5 {
    expect tab.is_enabled("Make your guess") and is_highlighted(tab) == (throws >= 4)
    scatter_all_over(tab, 1)
  }
}

test "one patch with a single needle keeps the highlight off, however many the others have" {
  tab = open_game()
  scatter_all_over(tab, 2)
  for (from, to) in [("A1", "F2"), ("A3", "E4"), ("F3", "F3")] { throw(tab, from, to) }
  expect not is_highlighted(tab)
  throw(tab, "F4", "F4")
  expect is_highlighted(tab)
}

test "on a narrow phone, a finger turns the needles through all twelve angles" {
  set_time_limit(2m)
  (width, height) = each((320, 568), (360, 640))
  tab = open_phone("/?kind=combed&thread=2", width, height)
  tab.tap("One way")
  outwait_double_click()
  slider = "Angle of the needles"
  (track, card) = (tab.bounding_box(slider), tab.bounding_box(css(".sheet")))
  expect track.width >= 120.0
  for button in tab.bounding_boxes(css(".sheet button")) {
    expect card.x <= button.x and button.x + button.width <= card.x + card.width
  }

  var reached = Map<Text, F64>()
  tab.finger_down(slider, 5.0, track.height / 2.0)
  for step in 0..=24 {
    x = track.width * F64(step) / 24.0
    tab.finger_move(slider, x, track.height / 2.0)
    reached[tab.value(slider)] = x
  }

  expect reached.keys() == List.filled_by(12, i => "{15 * i}")
  tab.finger_move(slider, reached.get("60") else panic("60° was reached"), track.height / 2.0)
  tab.finger_up()
  tab.tap("Scatter all over")
  expect text_of(tab, ".falls output, #handfuls") == "11 handfuls left | 60°"
  expect (tab.stored(:tab, "unfinished-round") else "").contains(`"fall":{"one_way":60}`)
}
