// Steps that the page's tests share.
import test_tabs { BrowserTab, TestColor, css, open_blank_tab, open_tab, wait }
import ./drawing/layout { Place }
import ./rules/helpers
import ./rules/puzzle { Kind }

pub const canvas = css("canvas")

pub fn open_game(kind: Kind = :skein, number: Int = 1, browser: Str = "tab") -> BrowserTab {
  open_at("/?kind={kind.name}&thread={number}", browser: browser)
}

// Loose skein No. 2 after all of its throws, when the notebook says 15.7 m.
pub fn open_skein() -> BrowserTab {
  tab = open_game(number: 2)
  scatter_all_over(tab, 12)
  tab
}

pub fn open_at(address: Str, browser: Str = "tab") -> BrowserTab {
  tab = open_tab(address, browser: browser)
  tab.resize(1280, 800)
  tab.set_frame_rate(10)
  wait(300ms)
  tab
}

pub fn open_phone(address: Str, width: Int, height: Int) -> BrowserTab {
  tab = open_blank_tab()
  tab.add_touch_screen()
  tab.resize(width, height)
  tab.visit(address)
  tab.set_frame_rate(10)
  wait(300ms)
  tab
}

pub fn on_screen(tab: BrowserTab, place: Place) -> Place {
  place * (tab.bounding_box(canvas).width / layout.width)
}

pub fn middle_of(name: Str) -> Place { layout.patch_area(helpers.patch(name)).middle() }

// How far across the picture the tape reads this many meters. These figures are the tests' own, so
// that they can check bench.stet's.
pub fn tape_x(meters: F64) -> F64 { 62.0 + 29.0 * meters }

// Waits out the half second in which the next press could be taken for half of a double click.
pub fn outwait_double_click() { wait(600ms) }

pub fn point(tab: BrowserTab, place: Place) {
  at = on_screen(tab, place)
  tab.point_at(canvas, at.x, at.y)
}

pub fn drag(tab: BrowserTab, from: Place, to: Place) {
  point(tab, from)
  tab.pointer_down()
  point(tab, to)
  tab.pointer_up()
}

// What this does depends on the stage. Where a test means one thing by it, it says `throw` or
// `pin`.
pub fn drag_across(tab: BrowserTab, from: Str, to: Str) {
  drag(tab, middle_of(from), middle_of(to))
}

pub fn throw(tab: BrowserTab, from: Str, to: Str) {
  expect tab.is_visible("Scatter needles")
  drag_across(tab, from, to)
}

pub fn pin(tab: BrowserTab, name: Str) {
  expect tab.is_visible("Cut the ribbon")
  drag_across(tab, name, name)
}

// A thread's entry in the list, or a day's.
pub fn list_entry(title: Str) -> Text { css(".threads strong", text: title) }

pub fn choose(tab: BrowserTab, title: Str) {
  tab.click("Threads")
  tab.click(list_entry(title))
}

pub fn scatter_all_over(tab: BrowserTab, times: Int) {
  for _ in 0..times { tab.click("Scatter all over") }
}

// Pins the middle of a patch and sets the sliders. The ribbon is in tenths of a meter.
pub fn set_guess(tab: BrowserTab, ribbon: Int, grain: Int, knot: Str) {
  if tab.count(css("button", text: "Make your guess")) > 0 {
    tab.click(css("button", text: "Make your guess"))
  }

  pin(tab, knot)
  tab.type("Length of the ribbon", "{ribbon * 1000}")
  tab.type("Angle of the grain", "{grain}")
}

// Makes that guess and asks to cut, which may bring a question.
pub fn press_cut(tab: BrowserTab, ribbon: Int, grain: Int, knot: Str) {
  set_guess(tab, ribbon, grain, knot)
  tab.click("Cut the ribbon")
}

// The same, for a ribbon that brings no question.
pub fn guess(tab: BrowserTab, ribbon: Int, grain: Int, knot: Str) {
  press_cut(tab, ribbon, grain, knot)
  expect tab.count(css(".guesses")) == 0
}

pub const too_short = "That ribbon looks too short. Cut it anyway?"
pub const too_long = "That ribbon looks too long. Cut it anyway?"

// This is empty if nothing is being asked.
pub fn question(tab: BrowserTab) -> Text { text_of(tab, "dialog h2") }

// A good guess at thread No. 2 of each kind.
table good_guess(kind: Kind) -> (Int, Int, Str) {
  :skein   => (159, 144, "D2")
  :combed  => (149, 25, "A1")
  :corner  => (153, 10, "E2")
  :decoys  => (212, 23, "B4")
  :crossed => (127, 50, "E2")
  :thimble => (128, 9, "B2")
}

// On Loose skein No. 2, this scores 90.
pub fn cut_well(tab: BrowserTab, kind: Kind = :skein) {
  (ribbon, grain, knot) = good_guess(kind)
  guess(tab, ribbon, grain, knot)
}

// The same guess at any thread. On Loose skein No. 2, it scores 14.
pub fn cut_poorly(tab: BrowserTab) { guess(tab, 128, 90, "A1") }

// Skips the unwinding, and gives the score.
pub fn see_result(tab: BrowserTab) -> Int {
  tab.click("Skip to the result")
  text_of(tab, "#score").cut(' ').0.to_int() else panic("there's no score")
}

// The guess that's being made, which shows only while the cloth is covered.
pub fn draft(tab: BrowserTab) -> Text {
  "{text_of(tab, "#ribbon")}, {tab.value("Angle of the grain")}°, {text_of(tab, "#pin")}"
}

pub fn notebook_length(tab: BrowserTab) -> Text { text_of(tab, "#length .figure").cut_text(" ±").0 }

pub fn needle_count(tab: BrowserTab) -> Int {
  tab.click("Ledger")
  counts = tab.texts(css(".ledger td.counts")).sum(it => it.words().list().size)
  tab.click("Close")
  counts
}

pub fn warns_of_seen_thread(tab: BrowserTab) -> Bool {
  tab.is_visible("You've seen this thread before, so this round doesn't count toward your best.")
}

// There's none of a thread or of a day, in any words.
pub fn has_no_warning(tab: BrowserTab) -> Bool { tab.count(css(".seen")) == 0 }

pub fn best_scores(tab: BrowserTab) -> List<Text> {
  tab.click("Threads")
  scores = tab.texts(css(".best"))
  tab.click("Close")
  scores
}

pub fn color(tab: BrowserTab, place: Place) -> TestColor {
  at = on_screen(tab, place)
  tab.color_at(canvas, at.x, at.y)
}

pub fn text_of(tab: BrowserTab, selector: Str) -> Text { tab.texts(css(selector)).join(" | ") }
