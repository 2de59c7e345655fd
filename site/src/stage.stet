// The canvas.
import browser
import icons { Icon }
import ./game
import ./paint/backdrop { Backdrop }
import ./paint/brush
import ./paint/scene
import ./rules/report

pub view Stage() {
  live is_true_scene = game.play.phase is :watching | :reviewing

  <div class="stage">
    <canvas role="img" aria-label={description()} on.mount={await animate(element)}></canvas>
    <p class="viewpoint">
      <Icon name={if @is_true_scene { icons.sun } else { icons.eye }}/>
      if @is_true_scene { "What's really there" } else { "What you see" }
    </p>
  </div>
}

// This tells someone who can't see the canvas as much as it would, and no more.
fn description() -> Text {
  if game.play.phase != :aiming { return "The pool as it really is." }
  aim = game.play.aim
  insects = game.play.perched().map(perch => {
    angle = report.angle_words(report.seeming_angle(aim, perch))
    "A {perch.insect.label} with a grip of {perch.insect.grip} looks {angle}."
  })

  rivals = game.play.shown.pool.swimmers(aim.position)[1..]
    .map(rival => { "{rival.fish.label}: {report.position_words(rival.x / 10)}." })
  "The pool as you see it. {(insects + rivals).join(" ")}"
}

fn animate(canvas: HTMLCanvasElement) {
  var scenery = Backdrop()
  loop {
    now = await Window.next_frame()
    pixels = F64(canvas.client_width) * min(window.device_pixel_ratio, 2.0)
    pen = brush.pen_for(canvas, pixels.round().to_int_clamped(4, 2400)) else return
    scenery.paint(pen, game.play.shown.pool, scene.lens_of(game.play))
    scene.paint(pen, game.play, now / 1000.0)
  }
}
