// The stage. Its canvases have a fixed size, and the styles scale them to fit.
import browser
import ../paint/floor { paint_floor }
import ../paint/scene { paint_scene }

pub view Stage() {
  <div class="stage">
    <canvas width="1440" height="1440" aria-hidden="true" on.mount={paint_floor(element)}></canvas>
    <canvas
      id="scene"
      width="1440"
      height="1440"
      role="img"
      aria-label="A circus ring, with three circles of spinning plates"
      on.mount={await animate(element)}
    ></canvas>
  </div>
}

fn animate(canvas: HTMLCanvasElement) {
  loop {
    now = await Window.next_frame()
    paint_scene(canvas, now / 1000.0)
  }
}
