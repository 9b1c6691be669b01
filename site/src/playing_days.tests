// Steps that the tests of a day's work share.
import test_tabs { BrowserTab, css }
import ./playing {
  cut_poorly, cut_well, notebook_length, open_at, outwait_double_click, scatter_all_over,
  see_result, text_of,
}
import ./rules/puzzle { Kind }

// A thread's handfuls, what the notebook then says, the day's handfuls left, and a good cut's
// score.
pub data Play { handfuls: Int, notebook: Text, left: Int, score: Int }

// This is playing well, on day No. 2.
pub const good_plays: List<Play> = [
  Play { handfuls: 5, notebook: "17.5 m", left: 25, score: 90 },
  Play { handfuls: 5, notebook: "13.1 m", left: 20, score: 82 },
  Play { handfuls: 5, notebook: "19.6 m", left: 15, score: 95 },
  Play { handfuls: 6, notebook: "17.4 m", left: 9, score: 90 },
  Play { handfuls: 6, notebook: "12.5 m", left: 3, score: 92 },
  Play { handfuls: 3, notebook: "14.0 m", left: 0, score: 100 },
]

pub fn open_day(number: Int = 2, browser: Str = "tab") -> BrowserTab {
  open_at("/?day={number}", browser: browser)
}

pub fn standing(tab: BrowserTab) -> Text { text_of(tab, "#place, #points, #handfuls, #allowance") }

pub const at_start =
  "Thread 1 of 6 | 0 points so far | 30 handfuls left in the day. | This thread may take 12."

// On a phone, the test may scroll this button to just where the last one was clicked.
pub fn move_on(tab: BrowserTab) {
  outwait_double_click()
  tab.click(css(".sheet footer button"))
}

// Plays one thread well, as far as its result. The first is at place 0.
pub fn play_thread_well(tab: BrowserTab, place: Int) {
  play = good_plays[place]
  scatter_all_over(tab, play.handfuls)
  expect notebook_length(tab) == play.notebook
  expect text_of(tab, "#handfuls") == "{play.left} handfuls left in the day."
  cut_well(tab, Kind.all[place])
  expect see_result(tab) == play.score
}

// Plays these threads well, and goes on from each.
pub fn play_well(tab: BrowserTab, from: Int = 0, to: Int = 6) {
  for place in from..to {
    play_thread_well(tab, place)
    move_on(tab)
  }
}

// Cuts this many threads with no needles and the poor guess, and goes on from each.
pub fn hurry_through(tab: BrowserTab, threads: Int) {
  for _ in 0..threads {
    cut_poorly(tab)
    _ = see_result(tab)
    move_on(tab)
  }
}

pub fn card(tab: BrowserTab) -> List<Text> {
  tab.texts(css(".day-card :is(#score, tbody tr, #unspent)"))
}

pub const good_card: List<Text> = [
  "549 of 600",
  "Loose skein 5 90",
  "Combed 5 82",
  "Crowded corner 5 95",
  "Three knots 6 90",
  "Crossed combs 6 92",
  "A thimbleful 3 100",
  "0 handfuls unspent.",
]

pub fn warns_of_seen_day(tab: BrowserTab) -> Bool {
  tab.is_visible(
    "You've seen one of these threads before, so this day doesn't count toward your best."
  )
}
