import ./falls { expect_never_stuck, expect_solid_wood }
import ./vector { leaning }

const beetle = Perch { insect: :beetle, x: 0, y: 350 }

test "an insect that's knocked sideways lands where a thrown stone would, less its drag" {
  // 350 mm takes a second to fall, and it sets off at 90 + 9 × 10 mm a second.
  tumble = Tumble(beetle, at(1.0, 0.0), 10, [])
  expect tumble.seconds().is_near(1.02, 0.02)
  expect tumble.splash().x.is_near(174.0, 3.0)
}

test "more push to spare sends it further, the way that the jet was going" {
  soft = Tumble(beetle, leaning(-30.0), 5, []).splash().x
  hard = Tumble(beetle, leaning(-30.0), 40, []).splash().x
  expect hard < soft < 0.0
}

test "it bounces back off a trunk" {
  near_trunk = Perch { ..beetle, x: 500 }
  expect Tumble(near_trunk, at(1.0, 0.0), 80, []).splash().x < 300.0
}

test "it scrambles to a bough's free end and hops off, whether that's level, uphill or down" {
  side = each(-1.0, 1.0)
  rise = each(0.0, 100.0, -100.0)
  bough = Wood { from: at(-200.0 * side, 150.0 - rise), to: at(200.0 * side, 150.0), radius: 15.0 }
  tumble = Tumble(beetle, at(0.0, -1.0), 1, [bough])
  expect_solid_wood(tumble, :beetle, [bough])

  // It hops from 30 mm beyond the tip's center, at 150 mm a second, and falls for 0.65 s.
  expect (tumble.splash().x * side).is_near(324.0, 6.0)
}

test "it's scrambling from when it lands on a bough until it hops off" {
  // It lands after 0.34 s, and has 200 mm to run at 400 a second before it goes round the tip.
  shelf = Wood { from: at(200.0, 250.0), to: at(-200.0, 250.0), radius: 15.0 }
  tumble = Tumble(beetle, at(0.0, -1.0), 1, [shelf])
  expect [0.0, 0.3, 0.4, 0.8, 1.1, 9.0].map(now => tumble.scrambling_at(now)?.lean().round())
    == [none, none, -90.0, -90.0, none, none]
}

test "it bounces off the underside of a bough" {
  roof = Wood { from: at(-200.0, 450.0), to: at(200.0, 450.0), radius: 15.0 }
  tumble = Tumble(beetle, at(0.0, 1.0), 60, [roof])
  expect_solid_wood(tumble, :beetle, [roof])

  // It meets the roof at 540 mm a second after 0.12 s, and comes away at 380. Had it only stopped
  // there, it would land after 1.24 s.
  expect tumble.splash() == at(0.0, 0.0) and tumble.seconds().is_near(0.82, 0.03)
}

test "it bounces off a stump, which is too steep to hold on to" {
  stump = Wood { from: at(100.0, 0.0), to: at(130.0, 400.0), radius: 15.0 }
  tumble = Tumble(beetle, at(1.0, 0.0), 30, [stump])
  expect_solid_wood(tumble, :beetle, [stump])
  expect tumble.splash().x < -50.0
}

test "it climbs out of the corner where a bough meets its trunk" {
  bough = Wood { from: at(690.0, 60.0), to: at(420.0, 170.0), radius: 15.0 }
  tumble = Tumble(Perch { ..beetle, x: each(625..=636) }, at(0.0, -1.0), 60, [bough])
  expect_solid_wood(tumble, :beetle, [bough])
  expect_never_stuck(tumble)
  expect tumble.splash().x < 390.0
}

type Degrees = Int where -180 <= it <= 180
type Spare = Int where 1 <= it <= 180

test "it goes from its leaf to the water, between the trunks" (
  insect: Insect,
  degrees: Degrees,
  spare: Spare,
) {
  tumble = Tumble(Perch { insect, x: 400, y: 500 }, leaning(F64(degrees)), spare, [])
  expect tumble.place_at(-1.0) == at(400.0, 500.0)
  expect tumble.place_at(99.0).distance_to(tumble.splash()) < 1e-9
  expect tumble.splash().y == 0.0 and tumble.splash().x.abs() < 650.0
}

test "a bough that's close to a trunk can't shove an insect into that trunk" {
  side = each(-1, 1)
  root = Wood { from: at(F64(side) * 625.0, 0.0), to: at(F64(side) * 625.0, 200.0), radius: 15.0 }
  tumble = Tumble(Perch { ..beetle, x: side * 636, y: 60 }, at(0.0, -1.0), 30, [root])
  expect tumble.path.all(place => place.x.abs() < 650.0)
}

test "a bough that slopes down to its free end turns it downhill" {
  side = each(-1.0, 1.0)
  slope = Wood { from: at(-100.0 * side, 250.0), to: at(100.0 * side, 150.0), radius: 15.0 }
  expect Tumble(beetle, at(0.0, -1.0), 1, [slope]).splash().x * side > 200.0
}
