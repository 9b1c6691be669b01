import widgets/tooltips { Tooltips }
import ./game
import ./hand
import ./views/notebook { Notebook }
import ./views/scattering { Scattering }
import ./views/worktable { Worktable }

view Page() {
  <div class="page dark" on.keydown.escape={hand.let_go()}>
    <header class="masthead"><h1>"Needles on a Hidden Thread"</h1></header>
    <main>
      <div class="worktable"><Worktable/></div>
      <div class="sheet light"><Scattering/><Notebook survey={game.survey}/></div>
    </main>
    <Tooltips/>
  </div>
}
