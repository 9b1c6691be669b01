// The canvas, which is painted again whenever something that it shows has changed.
import browser
import ../drawing/scene

pub view Worktable() {
  var shown_width = 0.0

  task paint {
    restart on @shown_width

    await next_draw()
    scene.draw(document.element("canvas#cloth"), @shown_width)
  }

  <canvas
    id="cloth"
    role="img"
    aria-label="The cloth"
    on.mount={ResizeObserver(_ => @shown_width = element.get_bounding_client_rect().width)
      .observe(element)}
  ></canvas>
}
