// The canvas.
import browser
import ./game
import ./paint/backdrop { Backdrop }
import ./paint/brush
import ./paint/scene

pub view Stage() {
  <canvas role="img" aria-label="The pool" on.mount={await animate(element)}></canvas>
}

fn animate(canvas: HTMLCanvasElement) {
  var scenery = Backdrop()
  loop {
    now = await Window.next_frame()
    pixels = F64(canvas.client_width) * min(window.device_pixel_ratio, 2.0)
    pen = brush.pen_for(canvas, pixels.round().to_int_clamped(4, 2400)) else return
    scenery.paint(pen, game.play.shown.pool, scene.lens_of(game.play))
    scene.paint(pen, game.play, now / 1000.0)
  }
}
