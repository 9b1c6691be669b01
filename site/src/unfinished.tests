import random
import test_tabs { BrowserTab, css, open_tab }
import ./playing {
  best_scores, choose, draft, drag_across, guess, open_game, outwait_double_click, scatter_all_over,
  set_guess, text_of, throw,
}
import ./rules/angle { Angle }
import ./rules/cloth { Block }

with test_tabs

test "a round that's half played is still there after a reload" {
  tab = open_tab("/")
  scatter_all_over(tab, 5)
  before = text_of(tab, ".label span, #handfuls, #length .figure")
  tab.reload()
  expect text_of(tab, ".label span, #handfuls, #length .figure") == before
}

type Move = touch(Block) | aim(Angle) | aim_at_random | measure(Int, Angle) | change_stage

// Two of each kind of move, in any order.
fn some_moves(seed: Int) -> List<Move> {
  var rng = random.new(seed), moves = List<Move>()
  for _ in 0..2 {
    block = Block { start: cloth.patches[rng.below(24)], end: cloth.patches[rng.below(24)] }
    moves.extend([:touch(block), :aim(rng.below(180)), :aim_at_random, :change_stage])
    moves.push(:measure(rng.below(251), rng.below(180)))
  }

  rng.shuffle(edit moves)
  moves
}

// A touch scatters or pins, and a move whose controls aren't showing does nothing.
fn make(tab: BrowserTab, move: Move) {
  is_scattering = tab.is_visible("Scatter all over")
  match move {
    :touch(block) => drag_across(tab, block.start.name(), block.end.name())
    :aim(degrees) => if is_scattering {
      tab.click("One way")
      tab.type("Angle of the needles", "{degrees / 15 * 15}")
    }
    :aim_at_random => if is_scattering { tab.click("At random") }
    :measure(tenths, degrees) => if not is_scattering {
      tab.type("Length of the ribbon", "{tenths * 1000}")
      tab.type("Angle of the grain", "{degrees}")
    }
    :change_stage => tab.click(if is_scattering { "Make your guess" } else { "Scatter more" })
  }
}

// What the page shows, once the pointer is off the cloth and the last click is over.
fn at_rest(tab: BrowserTab) -> Text {
  tab.hover(css("h1"))
  outwait_double_click()
  tab.screen()
}

test "once a needle has fallen, a reload after any move changes nothing" {
  set_time_limit(2m)
  tab = open_game(kind: :corner, number: 7)
  tab.set_reduced_motion(true)
  scatter_all_over(tab, 1)
  for move in some_moves(each(1..=6)) {
    make(tab, move)
    before = at_rest(tab)
    tab.reload()
    expect at_rest(tab) == before
  }
}

test "a round that was reloaded goes on to the same needles and the same result" {
  (steady, reloaded) = (open_game(kind: :thimble), open_game(kind: :thimble, browser: "other"))
  for tab in [steady, reloaded] {
    tab.click("One way")
    throw(tab, "A1", "C3")
    if tab == reloaded { tab.reload() }
    scatter_all_over(tab, 1)
    guess(tab, 140, 170, "C3")
    tab.click("Skip to the result")
  }

  expect reloaded.screen() == steady.screen()
}

test "a round that was cut, or swept away, doesn't come back" {
  tab = open_game()
  scatter_all_over(tab, 1)
  if each(false, true) { guess(tab, 140, 170, "C3") } else { choose(tab, "Combed") }

  tab.reload()
  expect text_of(tab, "#handfuls") == "12 handfuls left"
}

test "each tab keeps its own round, even if it looks at another link meanwhile" {
  (first, second) = (open_game(), open_game())
  scatter_all_over(first, 1)
  scatter_all_over(second, 3)
  first.visit("/?kind=combed&thread=5")
  expect text_of(first, ".label span, #handfuls") == "No. 5 | 12 handfuls left"
  first.visit("/?kind=skein&thread=1")
  second.reload()
  expect [first, second].map(it => text_of(it, "#handfuls"))
    == ["11 handfuls left", "9 handfuls left"]
}

test "the needles' aim outlasts a reload and a change of thread, and the guess doesn't" {
  set_time_limit(2m)
  tab = open_game(number: 2)
  tab.click("One way")
  tab.type("Angle of the needles", "60")
  scatter_all_over(tab, 1)
  tab.click("At random")
  tab.reload()
  expect text_of(tab, "[aria-pressed=true], .falls output") == "At random"
  tab.click("One way")
  expect text_of(tab, "[aria-pressed=true], .falls output") == "One way | 60°"

  set_guess(tab, 159, 144, "D2")
  choose(tab, "Combed")
  expect text_of(tab, ".label h2, #handfuls, [aria-pressed=true], .falls output")
    == "Combed | 12 handfuls left | One way | 60°"
  tab.click("Make your guess")
  expect draft(tab) == "0.0 m, 90°, Click the cloth to pin it."
}

// Here Back loads the page afresh. In test/going_back.py, it wakes the old one.
test "Back to a round that was cut by another link shows its thread with no needles, as seen" {
  set_time_limit(2m)
  tab = open_game(number: 2)
  scatter_all_over(tab, 2)
  tab.visit("/")
  guess(tab, 159, 144, "D2")
  tab.click("Skip to the result")
  expect text_of(tab, "#score") == "90 of 100"
  tab.back()
  expect text_of(tab, ".label header > *, #handfuls, #length .figure")
    == "Loose skein | No. 2 | 12 handfuls left | Unknown"
  expect text_of(tab, ".seen").starts_with("You've seen this thread before")
  expect best_scores(tab)[0] == "Best 90"
}
