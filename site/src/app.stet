import ./views/worktable { Worktable }

view Page() {
  <div class="page dark">
    <header class="masthead"><h1>"Needles on a Hidden Thread"</h1></header>
    <main>
      <div class="worktable"><Worktable/></div>
    </main>
  </div>
}
