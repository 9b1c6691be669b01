// The controls for the three guesses.
import icons { Icon }
import widgets/dialog
import ../game
import ../hand
import ../rules/cloth
import ../rules/misfit { Misfit }
import ../rules/round { ribbon_step, tape_length }
import ../words
import ./direction { AngleSlider }

pub view Guessing() {
  draft = game.draft

  <section class="step">
    <header><h2>"Make your guess"</h2></header>
    <dl class="guesses">
      <div>
        <dt>"Length"</dt>
        <dd class="slider">
          <input
            type="range"
            aria-label="Length of the ribbon"
            aria-valuetext={words.meters(draft.ribbon)}
            min="0"
            max={tape_length}
            step={ribbon_step}
            value={draft.ribbon}
            on.input={game.pull_ribbon(value)}
          />
          <output id="ribbon" aria-hidden="true" class.missing={draft.ribbon == 0}>
            {words.meters(draft.ribbon)}
          </output>
        </dd>
      </div>
      <div>
        <dt>"Grain"</dt>
        <dd>
          <AngleSlider
            label="Angle of the grain"
            angle={draft.grain}
            step={1}
            on.turn={game.set_grain(value)}
          />
        </dd>
      </div>
      <div>
        <dt>"Knot"</dt>
        <dd id="pin" class.missing={draft.knot is none}>
          match draft.knot {
            some(knot) => "Pinned in {cloth.patch_at(knot).name()}"
            none => "Click the cloth to pin it."
          }
        </dd>
      </div>
    </dl>
    <p id="advice">{advice(draft.ribbon > 0, draft.knot is not none)}</p>
    <footer>
      if game.round.can_scatter() {
        <button on.click={game.resume_scattering()}>"Scatter more"</button>
      }
      <button id="cut" class="primary" disabled={draft.finished() is none} on.click={cut_or_ask()}>
        <Icon name={icons.scissors}/>"Cut the ribbon"
      </button>
    </footer>
  </section>
}

pub live is_asking = cut_or_ask.running

action cut_or_ask() {
  skip if running

  if Misfit.of(game.draft.ribbon, game.round.readings) is some(misfit) {
    // A finger that's still on the picture would go on changing the guess.
    hand.let_go()
    is_meant = await dialog.confirm(
      question(misfit),
      accept: "Cut anyway",
      decline: "Measure again",
      is_destructive: true,
    )
    if not is_meant { return }
  }

  game.cut()
}

// Back can wake a page that was asking, and have it catch up with another guess or thread.
task drop_stale_question {
  restart on game.round, game.draft, game.stage

  cut_or_ask.stop()
}

table question(misfit: Misfit) -> Str {
  :too_short => "That ribbon looks too short. Cut it anyway?"
  :too_long  => "That ribbon looks too long. Cut it anyway?"
}

table advice(has_ribbon: Bool, has_pin: Bool) -> Str {
  false | false => "Pull out the ribbon, turn the chalk lines, and pin the knot."
  false | true  => "Pull out the ribbon before you cut it."
  true  | false => "Pin the densest knot before you cut."
  true  | true  => "Measure twice. You can only cut once."
}
