// Where everything is at each moment of a shot. Times are in seconds from when the fish was told to
// spit.
import ./jet { Aim }
import ./race { Fish, Swimmer }
import ./shot { Fall, Shot }
import ./vector { Vector, at }

// The fish takes this long to get its lips to the surface.
pub const launch = 0.3

// How far a fish's lips are ahead of its eye.
pub const snout = 26.0

// A fish's eye, and how many degrees it leans to the right of straight up.
pub data Pose { fish: Fish, eye: Vector, lean: F64 }

pub fn Pose.toward(self, other: Pose, share: F64) -> Pose {
  Pose { ..self, eye: @eye.toward(other.eye, share), lean: @lean + (other.lean - @lean) * share }
}

// Goes smoothly from 0 to 1 as `now` goes from `start` to `end`.
pub fn ease(now: F64, start: F64, end: F64) -> F64 {
  share = ((now - start) / (end - start)).clamp(0.0, 1.0)
  share * share * (3.0 - 2.0 * share)
}

// When the jet meets whatever stops it.
pub fn impact(shot: Shot) -> F64 { launch + shot.flight.seconds() }

pub fn splash(shot: Shot, fall: Fall) -> F64 { impact(shot) + fall.tumble.seconds() }

// When the winner gets to the splash, which may be before the insect does.
fn arrival(shot: Shot, fall: Fall) -> F64 {
  impact(shot) + F64(fall.eater.arrival_ms(fall.splash)) / 1000.0
}

pub fn gulp(shot: Shot, fall: Fall) -> F64 {
  // An insect is eaten no sooner than a moment after it lands, or than its eater can get there.
  claim result >= impact(shot) + fall.tumble.seconds() + 0.1
  claim result >= impact(shot) + F64(fall.eater.arrival_ms(fall.splash)) / 1000.0

  max(splash(shot, fall) + 0.1, arrival(shot, fall))
}

// When there's no more to wait for.
pub fn end(shot: Shot) -> F64 {
  claim if shot.outcome is :fell(fall) { result == gulp(shot, fall) }

  if shot.outcome is :fell(fall) { gulp(shot, fall) } else { impact(shot) + 0.4 }
}

// Something that can be heard.
pub type Cue = spit | knock | thud | splash | eaten | stolen

// What's heard after `from`, and up to `to`.
pub fn cues(shot: Shot, from: F64, to: F64) -> List<Cue> {
  var all: List<(F64, Cue)> = [(launch, :spit)]
  if shot.outcome is :blocked | :held(_, _) { all.push((impact(shot), :thud)) }
  if shot.outcome is :fell(fall) {
    all.push((impact(shot), :knock))
    all.push((splash(shot, fall), :splash))
    all.push((gulp(shot, fall), if fall.eater.fish == :you { :eaten } else { :stolen }))
  }

  all.filter(((time, _)) => from < time <= to).map(((_, cue)) => cue)
}

// Where the insect is between letting go and being eaten.
pub fn loose_insect(shot: Shot, now: F64) -> Vector? {
  :fell(fall) = shot.outcome else return none
  if now < impact(shot) or now >= gulp(shot, fall) { return none }
  fall.tumble.place_at(now - impact(shot))
}

// You point along your aim, and the others keep an eye on you.
pub fn resting_pose(swimmer: Swimmer, aim: Aim) -> Pose {
  facing_you = if F64(swimmer.x) > aim.eye().x { -78.0 } else { 78.0 }
  lean = if swimmer.fish == :you { F64(aim.angle) } else { facing_you }
  Pose { fish: swimmer.fish, eye: swimmer.place(), lean }
}

pub fn pose(swimmer: Swimmer, shot: Shot, now: F64) -> Pose {
  var start = resting_pose(swimmer, shot.aim)
  if swimmer.fish == :you {
    lunge = ease(now, 0.0, launch) - ease(now, launch + 0.2, launch + 0.55)
    start.eye = start.eye.toward(shot.aim.muzzle() - shot.aim.direction() * snout, lunge)
  }

  if shot.outcome is :fell(fall) { dash(start, swimmer, shot, fall, now) } else { start }
}

// Each fish swims straight for the splash. The losers give up as the winner gets there, and keep
// clear of it.
fn dash(start: Pose, swimmer: Swimmer, shot: Shot, fall: Fall, now: F64) -> Pose {
  sets_off = impact(shot) + F64(swimmer.fish.reaction_ms) / 1000.0
  course = at(F64(fall.splash), 0.0) - swimmer.place()
  raced_until = min(now, arrival(shot, fall))
  swum = max(raced_until - sets_off, 0.0) * F64(swimmer.fish.speed)
  stop = course.length() - (if swimmer == fall.eater { snout } else { snout * 3.5 })

  // A fish's lips are ahead of its eye, so its eye has a little less far to go.
  gone = min(swum * (1.0 - snout / course.length()), max(stop, 0.0))
  turned = ease(raced_until, sets_off - 0.1, sets_off + 0.15)
  rising = if swimmer == fall.eater { ease(gone, stop - 90.0, stop) } else { 0.0 }
  eye = start.eye + course.direction() * gone - at(0.0, 8.0 * rising)
  heading = clear_of_bed(course.lean() * (1.0 - 0.4 * rising), eye)
  Pose { ..start, eye, lean: start.lean + (heading - start.lean) * turned }
}

// A fish that's deep can't stand on its tail, which would be in the sand.
fn clear_of_bed(lean: F64, eye: Vector) -> F64 {
  max(lean.abs(), (-110.0 - eye.y) * 0.75).copysign(lean)
}
