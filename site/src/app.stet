import browser
import widgets/dialog { ConfirmDialog }
import widgets/toasts { ToastList }
import widgets/tooltips { Tooltips }
import ./best
import ./double_click
import ./drawing/lettering { Ink, Lettering }
import ./game
import ./hand
import ./rules/day { Day }
import ./rules/misfit { Misfit }
import ./rules/outcome
import ./rules/pen
import ./rules/puzzle
import ./rules/round
import ./rules/thread { Thread }
import ./views/days_work { Card, Standing }
import ./views/guessing { Guessing }
import ./views/ledger
import ./views/masthead { Masthead }
import ./views/notebook { Notebook }
import ./views/results { Results, Unwinding }
import ./views/scattering { Scattering }
import ./views/worktable { Worktable }

// No view, handler or task can peek. A thread is laid only into a round, which is cut, or has
// needles thrown at it, only as the player's own move. After a reload, those throws are made again.
claim never uses puzzle.Puzzle.thread except [round.Round.new]
claim never uses pen.Pen.new except [round.Round.new]
claim never uses round.Round.cut except [game.cut]
claim never uses round.Round.scatter except [game.scatter, game.replayed]

// The true answers are measured only to lay a fair thread, or from one that has been uncovered.
claim never uses Thread.length except [puzzle.Puzzle.thread, outcome.Outcome.of]
claim never uses Thread.grain except [puzzle.Puzzle.thread, outcome.Outcome.of]
claim never uses Thread.densest_knot except [outcome.Outcome.of]
claim never uses Thread.length_in except [outcome.Outcome.of, ledger.entry_for]

// A ribbon that looks far off is cut only once the player has said so.
claim before game.cut() { Misfit.of returned none or dialog.confirm returned true }

// A day moves on, and can set the best day, only by the player's cut.
claim never uses Day.record except [game.cut]
claim never uses best.record_day except [game.cut]

// Whether a day's cut was a first is what the list of seen threads said of that very thread.
claim before Day.record(_, played, was_first) {
  best.record(thread: played.puzzle) returned was_first
}

with Lettering = Ink {}

view Page() {
  <div class="page dark" on.keydown.escape={hand.let_go()} on.mount={double_click.ignore_strays()}>
    <Masthead/>
    <main class.day-done={game.card is not none}>
      if game.card is none { <div class="worktable"><Worktable/></div> }
      <div class="sheet light" tabindex="-1">
        if game.card is some(finished) { <Card finished={finished}/> } else { <Sheet/> }
      </div>
    </main>
    <div class="paper light"><ConfirmDialog/></div>
    <Tooltips/>
    <ToastList/>
  </div>
}

view Sheet() {
  current = game.round.puzzle

  if game.day is some(today) { <Standing today={today}/> }
  <section class="label">
    <header><h2>{current.kind.title}</h2><span>"No. {current.number}"</span></header>
    if game.stage != :uncovered {
      <p>
        if game.day is none { {current.kind.hint} } else { {current.kind.hint_in_day()} }
      </p>
    }
    if game.is_repeat {
      <p class="seen" role="status">
        "You've seen this thread before, so this round doesn't count toward your best."
      </p>
    }
  </section>
  if not game.ending.is_running and game.outcome is some(ending) {
    <Results ending={ending} survey={game.survey} played={current}/>
  } else {
    match game.stage {
      :scattering => <Scattering/>
      :guessing => <Guessing/>
      :uncovered => <Unwinding/>
    }
    <Notebook survey={game.survey}/>
  }
}
