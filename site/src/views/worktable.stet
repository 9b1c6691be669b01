// The canvas, which is painted again whenever something that it shows has changed.
import browser
import ../drawing/scene { Scene }
import ../game
import ../hand
import ../keys
import ../rules/cloth

live shown = Scene {
  readings: game.round.readings,
  survey: game.survey,
  since_throw: game.throwing.seconds,
  since_cut: game.ending.seconds,
  aim: if game.stage == :scattering { hand.aim } else { none },
  fall: game.fall,
  draft: game.draft,
  is_guessing: game.stage == :guessing,
}

table key_help(stage: game.Stage) -> Str {
  :scattering => "Arrow keys aim, Shift and an arrow widens the aim, and Enter scatters."
  :guessing   => "Arrow keys move the pin, and with Shift it moves further."
  :uncovered  => "The thread is uncovered."
}

// What has just changed in the picture, for someone who can't see it.
live news = match game.stage {
  :scattering =>
    "{last_handful()} {if hand.aim is some(block) { "Aiming at {block.name()}." } else { "" }}"
  :guessing => if game.draft.knot is some(knot) {
    "The pin is in {cloth.patch_at(knot).name()}."
  } else {
    last_handful()
  }
  :uncovered => ""
}

fn last_handful() -> Text {
  counts = game.round.last_handful().map(reading => "{reading.crossings}")
  if counts.is_empty() { return "" }
  "The last handful counted {counts.join(", ")}."
}

pub view Worktable() {
  var shown_width = 0.0

  fn watch_size(canvas: HTMLCanvasElement) {
    ResizeObserver(_ => @shown_width = canvas.get_bounding_client_rect().width).observe(canvas)
  }

  // On a phone the buttons are below the picture, which may have been scrolled out of sight.
  task come_into_view {
    restart on game.round.puzzle, game.stage == :uncovered

    Window.scroll_into_view("cloth")
  }

  task paint {
    restart on @shown, @shown_width

    await next_draw()
    scene.draw(document.element("canvas#cloth"), @shown_width, @shown, game.outcome)
  }

  <canvas
    id="cloth"
    role="application"
    tabindex="0"
    aria-label="The cloth"
    aria-describedby="keys"
    class.playable={game.stage != :uncovered}
    on.keydown={keys.press(event)}
    on.mount={watch_size(element)}
    on.pointerdown={hand.press(event)}
    on.pointermove={hand.move(event)}
    on.pointerup={hand.release(event)}
    on.pointercancel={hand.let_go()}
    on.pointerleave={hand.leave()}
  ></canvas>
  if game.stage == :scattering and game.round.readings.is_empty() {
    <p class="invitation" class.aside={hand.aim?.start != hand.aim?.end}>
      <strong>"A long thread lies tangled under this cloth."</strong>
      "Drag across the cloth to scatter needles and measure it."
    </p>
  }
  <p id="keys" class="keys">{key_help(game.stage)}</p>
  <p id="news" class="sr-only" role="status">{@news}</p>
}
