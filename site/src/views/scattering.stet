// The controls for throwing needles.
import ../game
import ../rules/caution
import ../rules/cloth
import ../rules/handful
import ./direction { AngleSlider }

pub view Scattering() {
  <section class="step">
    <header>
      <h2>"Scatter needles"</h2>
      if game.day is none { <Pincushion/> }
    </header>
    <p>
      "Click a patch, or drag across several, to drop {handful.size} needles there. Each shows how many times the hidden thread crosses it."
    </p>
    <div class="falls">
      <div class="segmented" role="group" aria-label="How the needles fall">
        <button aria-pressed={not game.is_one_way} on.click={game.set_one_way(false)}>
          "At random"
        </button>
        <button aria-pressed={game.is_one_way} on.click={game.set_one_way(true)}>"One way"</button>
      </div>
      if game.is_one_way {
        <AngleSlider
          label="Angle of the needles"
          angle={game.needle_angle}
          step={15}
          on.turn={game.set_needle_angle(value)}
        />
      }
    </div>
    <footer>
      <button on.click={game.scatter(cloth.whole)}>"Scatter all over"</button>
      <button
        class.primary={caution.is_enough_to_guess(game.round.readings)}
        on.click={game.start_guessing()}
      >
        "Make your guess"
      </button>
    </footer>
  </section>
}

view Pincushion() {
  left = game.round.handfuls_left

  <div class="pincushion">
    <Pins left={left} size={game.round.handfuls}/>
    <span id="handfuls">"{left.with_noun("handful", "handfuls")} left"</span>
  </div>
}

// A pin for each handful, which fades once it's thrown.
pub view Pins(left: Int, size: Int) {
  <span class="pins" aria-hidden="true">
    for i in 0..size { <i class.spent={i >= left}></i> }
  </span>
}
