import widgets/tooltips { Tooltips }
import ./game
import ./hand
import ./views/guessing { Guessing }
import ./views/notebook { Notebook }
import ./views/results { Results, Unwinding }
import ./views/scattering { Scattering }
import ./views/worktable { Worktable }

view Page() {
  <div class="page dark" on.keydown.escape={hand.let_go()}>
    <header class="masthead"><h1>"Needles on a Hidden Thread"</h1></header>
    <main>
      <div class="worktable"><Worktable/></div>
      <div class="sheet light" tabindex="-1"><Sheet/></div>
    </main>
    <Tooltips/>
  </div>
}

view Sheet() {
  if not game.ending.is_running and game.outcome is some(ending) {
    <Results ending={ending} survey={game.survey}/>
  } else {
    match game.stage {
      :scattering => <Scattering/>
      :guessing => <Guessing/>
      :uncovered => <Unwinding/>
    }
    <Notebook survey={game.survey}/>
  }
}
