import test_tabs { BrowserTab, TestColor, wait }
import ../pixels { colors_now }
import ../player { open_game, open_pool, set_aim, wait_for_turn }
import ../rules/jet { Aim }
import ../rules/samples { fall_of, first_shot, pool_named }

with test_tabs

// This knocks the left fly of the first pool up and to the right, and you're first to it.
const at_fly = Aim { position: -42, angle: 15, strength: 40 }

// A fly's middle is darker than any leaf or sky, though a wing may cover a part of it.
fn shows_fly(tab: BrowserTab, place: Vector) -> Bool {
  around = [at(5.0, 0.0), at(-5.0, 0.0), at(0.0, 5.0), at(0.0, -5.0)].map(step => place + step)
  colors_now(tab, around).any(color => color.r < 60 and color.g < 90)
}

fn start_shot(aim: Aim) -> BrowserTab {
  tab = open_game()
  set_aim(tab, aim.position, aim.angle, aim.strength)
  tab.click("Spit")
  tab
}

test "an insect that's knocked off is drawn along its tumble, at one place in each frame" {
  set_time_limit(120s)
  shot = first_shot(pool_named("First Bite"), at_fly)
  fall = fall_of(shot)
  places = [1.0, 1.25, 1.5, 1.75].map(now => fall.tumble.place_at(now - replay.impact(shot)))

  // There are four frames a second, so these are successive ones.
  tab = start_shot(at_fly)
  wait(750ms)
  for frame in 0..places.size {
    wait(250ms)
    expect places.map(place => shows_fly(tab, place)) == List.filled_by(4, i => i == frame)
    expect not shows_fly(tab, fall.perch.place())
  }
}

// A fly's eyes are the only red on it.
fn is_red(color: TestColor) -> Bool { color.r > 180 and color.g < 90 }

test "an insect on a bough is drawn head first, on its way to the free end" {
  set_time_limit(120s)

  // This knocks The Low Bough's left fly onto the left bough, which rises to the right by 9°.
  aim = Aim { position: 12, angle: -38, strength: 60 }
  shot = first_shot(pool_named("The Low Bough"), aim)
  fall = fall_of(shot)
  tab = open_pool("The Low Bough")
  set_aim(tab, aim.position, aim.angle, aim.strength)
  tab.click("Spit")
  wait(2500ms)
  for now in [2.75, 3.0] {
    wait(250ms)
    fly = fall.tumble.place_at(now - replay.impact(shot))
    expect fly.y.is_near(130.0 + (fly.x + 690.0) * 0.16 + 29.0, 1.0)
    expect colors_now(tab, [fly + at(15.0, 7.5), fly + at(16.6, -2.4)]).all(is_red)
  }
}

test "the jet is drawn on its way, before the insect that it will strike has let go" {
  // At 0.75 s the scene has unfolded, and this jet has been rising toward the moth for 0.45 s.
  aim = Aim { position: -48, angle: 42, strength: 30 }
  shot = first_shot(pool_named("First Bite"), aim)
  expect replay.impact(shot) > 0.75
  tab = start_shot(aim)
  wait(750ms)
  water = TestColor { r: 239, g: 252, b: 255, a: 255 }
  expect colors_now(tab, [0.43, 0.48].map(seconds => aim.jet_at(seconds))).map(it => it == water)
    == [true, false]

  // This is on the moth's body, just above where the line of its light ends.
  expect colors_now(tab, [at(40.0, 436.0)])[0].g < 90
}

// A fish's pupil is darker than the water.
fn has_eye(tab: BrowserTab, place: Vector) -> Bool { colors_now(tab, [place])[0].g < 45 }

test "the fish that ate is drawn at the splash, and the loser short of it" {
  set_time_limit(120s)
  aim = each(at_fly, Aim { position: -48, angle: 42, strength: 30 })
  shot = first_shot(pool_named("First Bite"), aim)
  fall = fall_of(shot)
  tab = start_shot(aim)
  wait_for_turn(tab)
  wait(500ms)
  for swimmer in shot.swimmers {
    eye = replay.pose(swimmer, shot, 99.0).eye
    expect has_eye(tab, eye)
    expect (eye.distance_to(fall.tumble.splash()) < 40.0) == (swimmer == fall.eater)
  }
}
