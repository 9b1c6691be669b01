// The list of kinds of thread to choose from.
import widgets/dialog { Dialog }
import ../best
import ../game
import ../rules/puzzle { Kind }

pub view Threads(on.close) {
  fn choose(kind: Kind) {
    game.start(kind)
    on.close()
  }

  <Dialog class="paper light" aria-label="Choose a thread" on.close={on.close()}>
    <h2>"Choose a thread"</h2>
    <p class="note">
      "Each is tangled afresh every time."
      if game.is_under_way { " Choosing one sweeps away the needles that you've dropped." }
    </p>
    <div class="threads">
      for kind in Kind.all {
        <button class="plain" on.click={choose(kind)}>
          <strong>{kind.title}</strong>
          <span class="best">
            if best.score(kind) is some(points) { "Best {points}" } else { "Not tried" }
          </span>
          <span class="note">{kind.hint}</span>
        </button>
      }
    </div>
    <footer><button on.click={on.close()}>"Close"</button></footer>
  </Dialog>
}
