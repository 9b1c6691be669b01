import test_tabs { BoundingBox, BrowserTab, css, wait }
import ./drawing/layout { Place }
import ./playing {
  canvas, choose, cut_poorly, cut_well, draft, drag_across, guess, list_entry, middle_of, open_game,
  open_phone, open_skein, outwait_double_click, pin, point, press_cut, question, scatter_all_over,
  see_result, set_guess, text_of, throw, too_short,
}
import ./playing_days { at_start, open_day, standing }
import ./rules/puzzle { Kind }

with test_tabs

test "a double click on a thread in the list starts it with all of its handfuls" {
  tab = open_game()
  tab.click("Threads")
  tab.double_click(list_entry("A thimbleful"))
  expect text_of(tab, "#handfuls") == "3 handfuls left"
}

test "a double click that throws the last handful leaves the pin where it was" {
  tab = open_game(kind: :thimble)
  tab.click("Make your guess")
  pin(tab, "B2")
  tab.click("Scatter more")
  scatter_all_over(tab, 2)
  point(tab, middle_of("E4"))
  tab.double_click(canvas)
  expect text_of(tab, "#pin") == "Pinned in B2"
}

// Each way to be shown something else: the clicks that lead up to it, and then its own.
const changes: List<List<Text>> = [
  ["Threads"],
  ["Ledger"],
  ["How it works"],
  ["Threads", "Close"],
  ["Ledger", "Close"],
  ["How it works", "Back to the cloth"],
  ["Make your guess"],
  ["Make your guess", "Scatter more"],
]

const changes_after_cut: List<List<Text>> = [
  ["Skip to the result"],
  ["Skip to the result", "Another like this"],
  ["Skip to the result", "Next: Combed"],
  ["Skip to the result", "Threads", "Close"],
]

fn choices() -> List<List<Text>> { Kind.all.map(kind => ["Threads", list_entry(kind.title)]) }

// Where the game stands after these clicks, if the last is a single or a double one.
fn standing_after(tab: BrowserTab, clicks: [Text], is_cut: Bool, is_double: Bool) -> Text {
  tab.visit("/?kind=skein&thread=1")
  wait(200ms)
  if is_cut { guess(tab, 140, 170, "C3") }
  for i, target in clicks {
    outwait_double_click()
    if is_double and i == clicks.size - 1 { tab.double_click(target) } else { tab.click(target) }
  }

  tab.texts(css(":is(.label, .step, dialog) h2, .lessons, #handfuls, .guesses")).join(" | ")
}

test "wherever a click shows something else, a double click does no more than it" {
  set_time_limit(4m)
  (width, height) = each((1280, 800), (390, 800))
  tab = open_game()
  tab.resize(width, height)
  var differing = List<Text>()
  for (all, is_cut) in [(changes + choices(), false), (changes_after_cut, true)] {
    for clicks in all {
      once = standing_after(tab, clicks, is_cut, false)
      twice = standing_after(tab, clicks, is_cut, true)
      if twice != once { differing.push("{clicks.join(", ")} gave {twice}") }
    }
  }

  expect differing == []
}

test "two quick clicks on a patch, or on Scatter all over, throw two handfuls" {
  tab = open_game()
  point(tab, middle_of("B2"))
  tab.double_click(canvas)
  expect text_of(tab, "#handfuls") == "10 handfuls left"
  tab.double_click("Scatter all over")
  expect text_of(tab, "#handfuls") == "8 handfuls left"
}

test "a later click in the same place counts, and so does a quick one somewhere else" {
  tab = open_game(kind: :thimble)
  for _ in 0..3 { throw(tab, "E4", "E4") }
  is_later = each(false, true)
  if is_later { outwait_double_click() }
  name = if is_later { "E4" } else { "D4" }
  pin(tab, name)
  expect text_of(tab, "#pin") == "Pinned in {name}"
}

test "in a day, a double click skips no question, thread or card, and spends no handful" {
  set_time_limit(3m)
  (width, height) = each((1280, 800), (390, 800))
  tab = open_day()
  tab.resize(width, height)
  scatter_all_over(tab, 1)

  // The question's buttons come up over the list's.
  for choice in Kind.all.map(kind => kind.title) {
    tab.click("Threads")
    tab.double_click(list_entry(choice))
    outwait_double_click()
    tab.double_click("Keep playing")
    outwait_double_click()
  }

  for place in 1..=6 {
    expect text_of(tab, "#place, #handfuls") == "Thread {place} of 6 | 29 handfuls left in the day."
    cut_poorly(tab)
    tab.double_click("Skip to the result")
    outwait_double_click()
    tab.double_click(css(".sheet footer button"))
    outwait_double_click()
  }

  tab.double_click("Another day")
  expect standing(tab) == at_start
}

test "a double click on a list entry that lies under Leave doesn't leave the day" {
  tab = open_day()
  scatter_all_over(tab, 1)
  choose(tab, "Combed")
  leave = tab.bounding_box("Leave")
  tab.click("Keep playing")
  tab.click("Threads")
  outwait_double_click()
  list = tab.bounding_box(css(".threads"))
  tab.point_at(css(".threads"), leave.x + 10.0 - list.x, leave.y + 10.0 - list.y)
  tab.double_click(css(".threads"))
  expect tab.is_visible("Leave this day?")
}

test "a double click on Cut the ribbon leaves the question showing" {
  set_time_limit(2m)
  tab = open_skein()
  set_guess(tab, 16, 144, "D2")
  tab.resize(each(1280, 375), 800)
  tab.double_click("Cut the ribbon")
  outwait_double_click()
  expect question(tab) == too_short and tab.is_focused("Measure again")
  expect not tab.overflows_horizontally(css("html"))
}

test "the second of two clicks or taps doesn't answer, even where an answer comes up under it" {
  set_time_limit(2m)
  (answer, is_touch) = (each("Measure again", "Cut anyway"), each(false, true))
  tab = open_skein()
  press_cut(tab, 16, 144, "D2")
  tab.resize(375, 400)
  under = tab.bounding_box(answer)
  tab.click("Measure again")
  tab.scroll_by(css("html"), 0.0, tab.bounding_box("Cut the ribbon").y - under.y)
  outwait_double_click()

  button = tab.bounding_box("Cut the ribbon")
  (x, y) = (under.x + 10.0 - button.x, under.y + 10.0 - button.y)
  expect 0.0 < x < button.width and 0.0 < y < button.height
  if is_touch {
    tab.finger_down("Cut the ribbon", x, y)
    tab.finger_up()
    tab.finger_down(answer, 10.0, 10.0)
    tab.finger_up()
  } else {
    tab.point_at("Cut the ribbon", x, y)
    tab.double_click("Cut the ribbon")
  }

  outwait_double_click()
  expect question(tab) == too_short
  tab.tap(answer)
  expect question(tab) == ""
}

test "a double click on Measure again doesn't move the pin that lies under it" {
  set_time_limit(2m)
  tab = open_skein()
  press_cut(tab, 16, 144, "D2")
  outwait_double_click()
  tab.double_click("Measure again")
  expect question(tab) == "" and draft(tab) == "1.6 m, 144°, Pinned in D2"
}

const page = css("html")

// A finger that slips as it comes down again makes a drag, and not a tap.
type Pointer = mouse | finger | slipping_finger

// Presses a place in the window, whatever is there.
fn press_at(tab: BrowserTab, pointer: Pointer, at: Place) {
  front = if tab.count(css("dialog")) > 0 { css("dialog") } else { page }
  corner = tab.bounding_box(front)
  if pointer == :mouse {
    tab.point_at(front, at.x - corner.x, at.y - corner.y)
    tab.pointer_down()
    tab.pointer_up()
  } else {
    tab.finger_down(front, at.x - corner.x, at.y - corner.y)
    if pointer == :slipping_finger {
      tab.finger_move(front, at.x - corner.x - 25.0, at.y - corner.y)
    }

    tab.finger_up()
  }
}

fn press_twice(tab: BrowserTab, pointer: Pointer, at: Place) {
  outwait_double_click()
  press_at(tab, if pointer == :mouse { :mouse } else { :finger }, at)
  wait(150ms)
  press_at(tab, pointer, at)
}

fn center(tab: BrowserTab, target: Str) -> Place {
  box = tab.bounding_box(target)
  Place { x: box.x + box.width / 2.0, y: box.y + box.height / 2.0 }
}

test "a double tap on Back to the cloth leaves the ribbon as it was" {
  tab = open_phone("/?day=2", 375, 667)
  scatter_all_over(tab, 5)
  set_guess(tab, 159, 144, "D2")
  tab.scroll_by(page, 0.0, -2000.0)
  tab.tap("How it works")
  tab.scroll_by(css("dialog"), 0.0, 5000.0)
  press_twice(tab, :finger, center(tab, "Back to the cloth"))
  expect tab.count(css("dialog")) == 0 and draft(tab) == "15.9 m, 144°, Pinned in D2"

  wait(1s)
  tab.tap("Cut the ribbon")
  expect see_result(tab) == 90 and text_of(tab, "#handfuls") == "25 handfuls left in the day."
}

test "a double press on Measure again leaves the sliders alone, and a later press moves one" {
  set_time_limit(2m)
  (width, height, pointer) =
    each((844, 390, Pointer.finger), (667, 375, Pointer.finger), (667, 375, Pointer.mouse))
  tab = open_phone("/?day=2", width, height)
  scatter_all_over(tab, 5)
  set_guess(tab, 16, 144, "D2")
  cut = tab.bounding_box("Cut the ribbon")
  tab.scroll_by(page, 0.0, cut.y + cut.height - F64(height))
  tab.tap("Cut the ribbon")
  outwait_double_click()
  var at = center(tab, "Measure again")
  if pointer == :mouse { at.y = tab.bounding_box("Measure again").y + 4.0 }
  press_twice(tab, pointer, at)
  expect tab.count(css("dialog")) == 0 and draft(tab) == "1.6 m, 144°, Pinned in D2"

  wait(1s)
  press_at(tab, pointer, center(tab, "Length of the ribbon"))
  expect text_of(tab, "#ribbon") == "12.5 m"
}

// Each way for a press to take a dialog away. With no button, it's a press outside the dialog.
table Closing | opener: Str      | button: Str? {
  help        | "How it works"   | "Back to the cloth"
  ledger      | "Ledger"         | "Close"
  list        | "Threads"        | "Close"
  question    | "Cut the ribbon" | "Measure again"
  outside     | "How it works"   | none
}

// Opens the dialog without scrolling the page, and gives the box in which a press closes it.
fn Closing.open(self, tab: BrowserTab) -> BoundingBox {
  outwait_double_click()
  press_at(tab, :mouse, Place { x: 2.0, y: 2.0 })
  tab.fire_event(@opener, "click")
  outwait_double_click()
  dialog = tab.bounding_box(css("dialog"))
  button = @button else return BoundingBox { ..dialog, y: dialog.y + dialog.height, height: 10.0 }
  tab.scroll_by(css("dialog"), 0.0, 5000.0)
  tab.bounding_box(button)
}

test "whatever control lies beneath a dialog, the second press that closes it changes nothing" {
  set_time_limit(4m)
  (pointer, is_guessing) = (each(Pointer.all), each(false, true))
  controls = css("canvas, .sheet :is(input, button)")
  tab = open_phone("/?kind=skein&thread=2", 375, 360)
  tab.set_reduced_motion(true)
  scatter_all_over(tab, 5)
  tab.click("One way")
  if is_guessing { set_guess(tab, 16, 144, "D2") }

  before = text_of(tab, ".sheet")
  var pressed = Set<Int>()
  for closing in Closing.all.filter(it => is_guessing or it != :question) {
    closer = closing.open(tab)
    tab.press("escape")
    for i in 0..tab.count(controls) {
      control = tab.bounding_boxes(controls)[i]
      (left, right) =
        (max(control.x, closer.x), min(control.x + control.width, closer.x + closer.width))
      if right - left < 10.0 { continue }

      at = Place { x: (left + right) / 2.0, y: closer.y + closer.height / 2.0 }
      tab.scroll_by(page, 0.0, control.y + control.height / 2.0 - at.y)
      _ = closing.open(tab)
      press_twice(tab, pointer, at)
      expect tab.count(css("dialog")) == 0 and text_of(tab, ".sheet") == before

      beneath = tab.bounding_boxes(controls)[i]
      if beneath.y < at.y < beneath.y + beneath.height { pressed.add(i) }
    }
  }

  expect pressed.size == tab.count(controls)
}

test "the second press that dismisses a toast doesn't pull the ribbon beneath it" {
  set_time_limit(2m)
  tab = open_phone("/?kind=skein&thread=2", 375, 400)
  guess(tab, 159, 144, "D2")
  _ = see_result(tab)
  for button in ["Copy a link to this thread", "Another like this"] {
    outwait_double_click()
    tab.click(button)
  }

  tab.scroll_by(page, 0.0, -2000.0)
  expect tab.bounding_box("Dismiss").overlaps(tab.bounding_box(canvas))
  press_twice(tab, each(Pointer.all), center(tab, "Dismiss"))
  tab.click("Make your guess")
  expect tab.count(css(".toast")) == 0 and text_of(tab, "#ribbon") == "0.0 m"
}

test "a button that was uncovered takes presses after half a second, however quick they are" {
  tab = open_game()
  at = center(tab, "Scatter all over") + Place { x: 60.0, y: 0.0 }
  tab.click("How it works")
  for _ in 0..4 {
    wait(300ms)
    press_at(tab, :mouse, at)
  }

  expect text_of(tab, "#handfuls") == "10 handfuls left"
}

test "clicking away at a patch as the handfuls run out pins nothing" {
  tab = open_game(kind: :thimble)
  for _ in 0..7 {
    drag_across(tab, "E4", "E4")
    wait(300ms)
  }

  expect text_of(tab, "#pin") == "Click the cloth to pin it."
}

test "quick swipes all scroll, even from where a dialog has just been closed" {
  tab = open_phone("/?kind=skein&thread=2", 844, 340)
  at = Place { x: 40.0, y: 300.0 }
  tab.tap("How it works")
  outwait_double_click()
  press_at(tab, :finger, at)
  for _ in 0..4 {
    wait(150ms)
    scrolled = -tab.bounding_box(page).y
    tab.finger_down(page, at.x, scrolled + at.y)
    tab.finger_move(page, at.x, scrolled + at.y - 100.0)
    tab.finger_up()
    expect -tab.bounding_box(page).y > scrolled + 50.0
  }
}

// In the next three, the first press is on no control, or on the canvas, both before and after.

test "a second press that slips onto the tape doesn't pull the ribbon, if a dialog has just gone" {
  set_time_limit(2m)
  tab = open_skein()
  set_guess(tab, 16, 144, "D2")
  picture = tab.bounding_box(canvas)
  beside_tape = Place { x: picture.x - 5.0, y: picture.y + picture.height - 50.0 }
  on_tape = beside_tape + Place { x: 20.0, y: 0.0 }
  tab.click(each("How it works", "Cut the ribbon"))
  outwait_double_click()

  // A press outside closes the help, but the question needs Escape.
  press_at(tab, :mouse, beside_tape)
  if question(tab) == too_short { tab.press("escape") }
  press_at(tab, :mouse, on_tape)
  expect tab.count(css("dialog")) == 0 and text_of(tab, "#ribbon") == "1.6 m"
  outwait_double_click()
  press_at(tab, :mouse, on_tape)
  expect text_of(tab, "#ribbon") == "0.0 m"
}

test "a second press that slips onto a button doesn't skip a result that has just come up" {
  set_time_limit(2m)
  (tab, ahead) = (open_game(number: 2), open_game(number: 2, browser: "other"))
  cut_well(ahead)
  _ = see_result(ahead)
  button = ahead.bounding_box("Another like this")
  on_button = Place { x: button.x + 10.0, y: button.y + 10.0 }

  // The thread takes 9.5 seconds to unwind.
  cut_well(tab)
  wait(9300ms)
  expect tab.is_visible("The thread unwinds…")
  press_at(tab, :mouse, on_button - Place { x: 20.0, y: 0.0 })
  wait(450ms)
  press_at(tab, :mouse, on_button)
  expect text_of(tab, "#score") == "90 of 100"
  outwait_double_click()
  press_at(tab, :mouse, on_button)
  expect text_of(tab, "#handfuls") == "12 handfuls left"
}

test "a second click on a patch throws nothing at a thread that keys have just chosen" {
  tab = open_game()
  throw(tab, "E4", "E4")

  // `press_in` would also send a pointercancel, which makes the page forget the first click.
  tab.focus("Threads")
  for _ in 0..2 { tab.press("enter") }
  throw(tab, "E4", "E4")
  expect text_of(tab, "#handfuls") == "12 handfuls left"
  outwait_double_click()
  throw(tab, "E4", "E4")
  expect text_of(tab, "#handfuls") == "11 handfuls left"
}
