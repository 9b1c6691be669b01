// The canvas, which is painted again whenever something that it shows has changed.
import browser
import ../drawing/scene { Scene }
import ../game
import ../hand

live shown = Scene {
  readings: game.round.readings,
  survey: game.survey,
  since_throw: game.throwing.seconds,
  since_cut: game.ending.seconds,
  aim: if game.stage == :scattering { hand.aim } else { none },
  fall: game.fall,
  draft: game.draft,
  is_guessing: game.stage == :guessing,
}

pub view Worktable() {
  var shown_width = 0.0

  fn watch_size(canvas: HTMLCanvasElement) {
    ResizeObserver(_ => @shown_width = canvas.get_bounding_client_rect().width).observe(canvas)
  }

  task paint {
    restart on @shown, @shown_width

    await next_draw()
    scene.draw(document.element("canvas#cloth"), @shown_width, @shown, game.outcome)
  }

  <canvas
    id="cloth"
    role="img"
    aria-label="The cloth"
    on.mount={watch_size(element)}
    on.pointerdown={hand.press(event)}
    on.pointermove={hand.move(event)}
    on.pointerup={hand.release(event)}
    on.pointercancel={hand.let_go()}
    on.pointerleave={hand.leave()}
  ></canvas>
}
