import ./samples { pool_named }
import ./vector { at }

fn Play.wait(edit self, seconds: Int) {
  for _ in 0..seconds * 50 { @advance(0.02) }
}

// The moth of the first pool is straight above this.
const at_moth = Aim { position: 4, angle: 0, strength: 30 }

fn after_spit(aim: Aim) -> Play {
  var play = Play(pool_named("First Bite"))
  play.set_aim(aim)
  play.spit()
  play
}

test "the true scene unfolds with the spit, and stays until the dive" {
  var play = after_spit(at_moth)
  expect play.distortion() == 1.0
  play.wait(1)
  expect play.distortion() == 0.0 and play.phase == :watching
  play.wait(20)
  expect play.distortion() == 0.0 and play.phase == :reviewing
  play.dive()
  play.wait(1)
  expect play.distortion() == 1.0 and play.phase == :aiming
}

test "the insect leaves its leaf when it's struck, and only counts once it's eaten" {
  var play = after_spit(at_moth)
  expect play.perched().size == 3
  play.wait(1)
  expect play.perched().size == 2 and play.shown.meals.is_empty()
  play.wait(5)
  expect play.shown.meals_of(:you) == 1
}

test "the fish that eats is the one that's seen at the splash, and no other is as near" {
  var play = after_spit(Aim { position: each(-48, 4, 30), angle: each(-65..=65), strength: 80 })
  play.wait(10)
  :fell(fall) = (play.last_shot else panic("there was no shot")).outcome else return
  for pose in play.poses() {
    gap = pose.eye.distance_to(at(F64(fall.splash), 0.0))
    expect (gap < 40.0) == (pose.fish == fall.eater.fish)
  }
}

test "at each moment of a shot, an insect is on its leaf, loose or eaten, and only one of those" {
  // You wait for the first insect to land, and the second has to wait for Moss.
  var play = after_spit(each(at_moth, Aim { position: -48, angle: 57, strength: 60 }))
  shot = copy play.last_shot else panic("there was no shot")
  for _ in 0..500 {
    play.advance(0.02)
    loose = if replay.loose_insect(shot, play.shot_seconds) is none { 0 } else { 1 }
    expect play.perched().size + loose + play.shown.meals.size == 3
  }

  expect play.shown.meals.size == 1
}

test "the replay runs four times as fast while the insect is above 80 cm" {
  var play = Play(pool_named("Off the Trunk"))
  play.set_aim(Aim { position: -42, strength: 100 })
  play.spit()
  shot = copy play.last_shot else panic("there was no shot")
  var frames = 0
  while play.phase == :watching {
    before = play.shot_seconds
    is_high = replay.loose_insect(shot, before) is some(place) and place.y > 800.0
    play.advance(0.01)
    expect (play.shot_seconds - before).is_near(if is_high { 0.04 } else { 0.01 }, 1e-9)
    frames += 1
  }

  expect (F64(frames) / 100.0).is_near(2.7, 0.05) and replay.end(shot).is_near(3.5, 0.05)
}

test "a rival that creeps is shown to race from its old post, and swims to the new one in the dive" {
  // Moss waits at 180, and this fly drops straight down at -310.
  var play = Play(Pool { ..pool_named("First Bite"), rivals_creep: true })
  play.set_aim(Aim { position: -31, strength: 30 })
  play.spit()
  var moss = play.poses()[1].eye
  for frame in 0..300 {
    if frame == 250 {
      expect play.phase == :reviewing and play.swimmers()[1].x == 180
      play.dive()
    }

    play.advance(0.02)
    expect play.poses()[1].eye.distance_to(moss) < 10.0
    moss = play.poses()[1].eye
  }

  expect play.phase == :aiming and play.swimmers()[1].x == 30 and moss == at(30.0, -190.0)
}

type Step = aim(Aim) | spit | dive | wait_a_little | wait_a_while

test "whatever the player does, a spit is only taken in the fish's view" (steps: List<Step>) {
  var play = Play(pool_named("Pip"))
  for step in steps {
    (spits, distortion) = (play.supper.spits_left(), play.distortion())
    match step {
      :aim(aim) => play.set_aim(aim)
      :spit => play.spit()
      :dive => play.dive()
      :wait_a_little => play.advance(0.25)
      :wait_a_while => play.wait(4)
    }

    expect play.supper.spits_left() == spits or distortion == 1.0
    expect play.poses().all(pose => pose.eye.y < 0.0)
  }
}

test "whatever the player does, the latest shot is recalled from its dive on" (steps: List<Step>) {
  var play = Play(pool_named("The Watchers"))
  var latest: Shot? = none, recalled: Shot? = none
  for step in steps {
    match step {
      :aim(aim) => play.set_aim(aim)
      :spit => {
        if play.phase == :aiming {
          latest = Shot(play.aim, play.shown.pool, play.shown.perched)
          recalled = none
        }

        play.spit()
      }
      :dive => {
        if play.phase == :reviewing and not play.is_finished() { recalled = latest }
        play.dive()
      }
      :wait_a_little => play.advance(0.25)
      :wait_a_while => play.wait(4)
    }

    expect play.recalled_shot() == recalled
  }
}
