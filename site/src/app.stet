import widgets/tooltips { Tooltips }
import ./game
import ./hand
import ./views/guessing { Guessing }
import ./views/notebook { Notebook }
import ./views/scattering { Scattering }
import ./views/worktable { Worktable }

view Page() {
  <div class="page dark" on.keydown.escape={hand.let_go()}>
    <header class="masthead"><h1>"Needles on a Hidden Thread"</h1></header>
    <main>
      <div class="worktable"><Worktable/></div>
      <div class="sheet light" tabindex="-1">
        if game.stage == :scattering { <Scattering/> } else { <Guessing/> }
        <Notebook survey={game.survey}/>
      </div>
    </main>
    <Tooltips/>
  </div>
}
