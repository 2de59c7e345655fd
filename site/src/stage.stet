// The canvas.
import browser
import icons { Icon }
import ./game
import ./paint/area { Area }
import ./paint/backdrop { Backdrop }
import ./paint/brush
import ./paint/lens
import ./paint/scene
import ./results { Ending }
import ./rules/bearings
import ./rules/handle
import ./rules/vector { at }
import ./rules/wording

// A drag that starts in the air aims, and one that starts in the water swims. The fish stays
// `offset` to the right of the pointer, so that it doesn't jump when it's taken by the tail.
type Purpose = aim | swim(offset: F64)
type Drag { pointer: Int, purpose: Purpose }

var drag: Drag? = none

// A browser that resets its graphics gives each canvas back blank, in its own time.
var is_wiped = false

pub view Stage() {
  <div class="stage">
    <canvas
      role="img"
      aria-label={description()}
      on.mount={await animate(element)}
      on.pointerdown={press(event)}
      on.pointermove={follow(event)}
      on.pointerup={release(event)}
      on.pointercancel={release(event)}
    ></canvas>
    if game.play.is_finished() {
      <Ending/>
    } else if game.play.phase is :watching | :reviewing {
      <p class="viewpoint"><Icon name={icons.sun}/>"What's really there"</p>
    } else {
      <p class="viewpoint"><Icon name={icons.eye}/>"What you see"</p>
    }
  </div>
}

fn press(event: PointerEvent) {
  if event.button != 0 { return }
  if game.play.phase != :aiming { return game.dive() }

  point = lens.world_point(event.x, event.y, event.width)
  offset = game.play.aim.eye().x - point.x
  purpose: Purpose = if point.y > 0.0 {
    :aim
  } else {
    :swim(if offset.abs() < 120.0 { offset } else { 0.0 })
  }

  @drag = Drag { pointer: event.id, purpose }
  follow(event)
}

fn follow(event: PointerEvent) {
  held = @drag else return
  if held.pointer != event.id { return }

  point = lens.world_point(event.x, event.y, event.width)
  game.set_aim(match held.purpose {
    :aim => handle.pulled_to(game.play.aim, point)
    :swim(offset) => handle.swum_to(game.play.aim, point.x + offset)
  })
}

fn release(event: PointerEvent) {
  if @drag?.pointer == event.id { @drag = none }
}

// This tells someone who can't see the canvas as much as it would, and no more.
fn description() -> Text {
  if game.play.phase != :aiming { return "The pool as it really is." }
  aim = game.play.aim
  insects = game.play.perched().map(perch => {
    angle = wording.angle_words(bearings.seeming_angle(aim, perch))
    stance = perch.stance(aim.position)
    kind = if stance == :ordinary {
      perch.insect.label
    } else {
      "{stance.name} {perch.insect.label}"
    }

    "A {kind} with a grip of {perch.grip(aim.position)} looks {angle}."
  })

  rivals = game.play.swimmers()[1..].map(it => "{it.fish.label}: {post_words(it.x)}.")
  "The pool as you see it. {(insects + rivals).join(" ")}"
}

// A rival that creeps may move by less than a centimeter, so its post is given to the millimeter.
// Where none creeps there's no such change to hear, and the whole centimeters are enough.
fn post_words(millimeters: Int) -> Text {
  if game.play.shown.pool.rivals_creep { return wording.exact_position_words(millimeters) }
  wording.position_words(millimeters / 10)
}

fn animate(canvas: HTMLCanvasElement) {
  var scenery = Backdrop()
  for surface in [canvas, scenery.sheet] { surface.on_contextrestored(_ => @is_wiped = true) }
  loop {
    now = await Window.next_frame()
    if @is_wiped {
      scenery.forget()
      @is_wiped = false
    }

    pixels = F64(canvas.client_width) * min(window.device_pixel_ratio, 2.0)
    pen = brush.pen_for(canvas, pixels.round().to_int_clamped(4, 2400)) else return
    is_calm = Window.matches_media("(prefers-reduced-motion: reduce)")
    time = if is_calm { 0.0 } else { now / 1000.0 }
    hinted = game.hint?.opening()?.stand.perch
    scene.paint_frame(pen, edit scenery, game.play, hinted, badge_area(canvas), time)
  }
}

// The part of the world that's under the badge. The page rounds its box to whole pixels, so this
// adds one all round.
fn badge_area(canvas: HTMLCanvasElement) -> Area {
  badge = document.query_selector("p.viewpoint") else return Area {}
  width = F64(max(canvas.client_width, 1))
  size = at(F64(badge.offset_width), F64(badge.offset_height))
  middle = at(F64(badge.offset_left), F64(badge.offset_top)) + size / 2.0
  Area {
    center: lens.world_point(middle.x, middle.y, width),
    half: (size / 2.0 + at(1.0, 1.0)) * (lens.width / width),
  }
}
