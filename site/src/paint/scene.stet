// All that moves, painted over the backdrop.
import browser
import ../rules/insect { Perch }
import ../rules/play { Play }
import ../rules/replay
import ../rules/shot { Shot }
import ../rules/vector { Vector, at }
import ./area { Area }
import ./backdrop { Backdrop }
import ./brush { Pen, fill_disc, scatter, through }
import ./fish
import ./guides
import ./insects
import ./lens { Lens }
import ./names
import ./sky
import ./spray
import ./traces

fn lens_of(play: Play) -> Lens {
  claim if play.phase == :aiming { result.distortion == 1.0 }
  claim result.eye_x == F64(play.aim.position) * 10.0

  Lens { eye_x: play.aim.eye().x, distortion: play.distortion() }
}

// `time` is in seconds, and only drives idle motion such as fins and bubbles.
pub fn paint_frame(
  pen: Pen,
  edit scenery: Backdrop,
  play: Play,
  hinted: Perch?,
  badge: Area,
  time: F64,
) {
  // The scenery is seen through the same lens as all that moves.
  claim before Backdrop.paint(_, _, _, used) { identical(used, lens_of(play)) }

  scenery.paint(pen, play.shown.pool, lens_of(play))
  paint(pen, play, hinted, badge, time)
}

fn paint(pen: Pen, play: Play, hinted: Perch?, badge: Area, time: F64) {
  // Nothing has a lens of its own, and what shows the true scene isn't painted while you aim.
  claim before Lens.see(used, _) { identical(used, lens_of(play)) }
  claim if play.phase == :aiming { traces.paint never called and spray.paint never called }

  // Each insect that's on its leaf is painted through the lens.
  claim every perch in play.perched() { is_painted_at(perch.place()) }

  // The line along the surface goes by the posts that are shown.
  claim before guides.paint_territories(_, swimmers) { swimmers == play.swimmers() }

  // A shot's traces are painted until you aim again, and so is its insect until it's eaten.
  claim if play.phase != :aiming and play.last_shot is some(shot) {
    traces.paint called
      and if replay.loose_insect(shot, play.shot_seconds) is some(loose) { is_painted_at(loose) }
  }

  sight = lens_of(play)
  if sight.distortion > 0.0 { paint_reflections(pen, sight, play, time) }
  paint_bubbles(pen, time)
  guides.paint_territories(pen, play.swimmers())
  paint_perched(pen, sight, play, time)
  if play.phase != :aiming and play.last_shot is some(shot) {
    faded(pen, 1.0 - sight.distortion, () => traces.paint(pen, sight, shot, play.shot_seconds))
    paint_loose_insect(pen, sight, shot, play.shot_seconds)
    spray.paint(pen, sight, shot, play.shot_seconds)
  }

  paint_fishes(pen, play, time)
  if play.phase is :aiming | :diving {
    faded(pen, sight.distortion.powi(4), () => guides.paint(pen, sight, play, hinted, badge))
  }

  names.paint(pen, play.poses())
}

spec fn is_painted_at(insect: Vector) -> Bool {
  any through(_, _, place, _) returned _ { identical(place, insect) }
}

fn faded(pen: Pen, alpha: F64, paint_it: fn()) {
  pen.global_alpha = alpha
  paint_it()
  pen.global_alpha = 1
}

// The fish show faintly in the mirror on each side of the fan.
fn paint_reflections(pen: Pen, sight: Lens, play: Play, time: F64) {
  pen.save()
  brush.trace(pen, sky.level(sight, 0.0) + [at(3000.0, 0.0), at(-3000.0, 0.0)])
  pen.clip()
  pen.scale(1, -1)
  pen.global_alpha = 0.13
  for pose in play.poses() { fish.paint(pen, pose, time * 5.0) }
  pen.restore()
}

fn paint_bubbles(pen: Pen, time: F64) {
  for i in 0..26 {
    rise = (time * scatter(i, 0.03, 0.1) + scatter(i + 30, 0.0, 1.0)).floor_mod(1.0)
    x = scatter(i + 60, -680.0, 680.0) + 6.0 * (time + F64(i)).sin()
    fill_disc(
      pen,
      at(x, lens.bottom * (1.0 - rise) - 4.0),
      1.2 + rise * 2.2,
      "rgb(220 250 255 / 0.2)",
    )
  }
}

fn paint_perched(pen: Pen, sight: Lens, play: Play, time: F64) {
  for perch in play.perched() {
    through(pen, sight, perch.place(), () => {
      shake = if play.last_shot is some(shot)
          and shot.outcome is :held(struck, _)
          and struck == perch {
        shudder(play.shot_seconds - replay.impact(shot))
      } else {
        0.0
      }

      pen.rotate(scatter(perch.x, -0.4, 0.4) + shake)
      insects.paint(pen, perch.insect, (time * 2.5 + F64(perch.x)).sin())
      insects.paint_stance(pen, perch.stance(play.aim.position))
    })
  }
}

// How far an insect is twisted, so long after a jet that it withstood.
fn shudder(age: F64) -> F64 {
  if age < 0.0 { 0.0 } else { (age * 28.0).sin() * (-age * 4.0).exp() }
}

fn paint_loose_insect(pen: Pen, sight: Lens, shot: Shot, now: F64) {
  :fell(fall) = shot.outcome else return
  place = replay.loose_insect(shot, now) else return
  airborne = min(now - replay.impact(shot), fall.tumble.seconds())
  through(pen, sight, place, () => {
    // It spins in the air, and runs head first along a bough.
    pen.rotate(
      if fall.tumble.scrambling_at(airborne) is some(way) {
        -way.lean().to_radians()
      } else {
        airborne * (if shot.aim.angle < 0 { 8.0 } else { -8.0 })
      }
    )
    insects.paint(pen, fall.perch.insect, (now * 35.0).sin() * 2.0)
  })
}

// You're painted last, so that you're never hidden. A deeper fish is larger, and goes behind one
// that shares its post.
fn paint_fishes(pen: Pen, play: Play, time: F64) {
  is_racing = play.phase == :watching and play.perched().size < play.shown.perched.size
  for i, pose in reverse play.poses().sorted_by(it => (it.fish != :you, it.fish.depth)) {
    fish.paint(pen, pose, time * (if is_racing { 24.0 } else { 5.0 }) + F64(i) * 2.0)
  }
}
