import ./vector { leaning }

const beetle = Perch { insect: :beetle, x: 0, y: 350 }

test "an insect that's knocked sideways lands where a thrown stone would, less its drag" {
  // 350 mm takes a second to fall, and it sets off at 90 + 9 × 10 mm a second.
  tumble = Tumble(beetle, at(1.0, 0.0), 10, [])
  expect tumble.seconds().is_near(1.02, 0.02)
  expect tumble.splash().x.is_near(174.0, 3.0)
}

test "more push to spare sends it further, the way that the jet was going" {
  soft = Tumble(beetle, leaning(-30.0), 5, []).splash().x
  hard = Tumble(beetle, leaning(-30.0), 40, []).splash().x
  expect hard < soft < 0.0
}

test "it bounces back off a trunk" {
  near_trunk = Perch { ..beetle, x: 500 }
  expect Tumble(near_trunk, at(1.0, 0.0), 80, []).splash().x < 300.0
}

test "it reaches the water even from a level bough" {
  shelf = Wood { from: at(-200.0, 250.0), to: at(200.0, 250.0), radius: 15.0 }
  tumble = Tumble(beetle, at(0.0, 1.0), 1, [shelf])
  expect tumble.splash() == at(0.0, 0.0) and tumble.seconds() < 5.5
}

type Degrees = Int where -180 <= it <= 180
type Spare = Int where 1 <= it <= 180

test "it goes from its leaf to the water, between the trunks" (
  insect: Insect,
  degrees: Degrees,
  spare: Spare,
) {
  tumble = Tumble(Perch { insect, x: 400, y: 500 }, leaning(F64(degrees)), spare, [])
  expect tumble.place_at(-1.0) == at(400.0, 500.0)
  expect tumble.place_at(99.0).distance_to(tumble.splash()) < 1e-9
  expect tumble.splash().y == 0.0 and tumble.splash().x.abs() < 650.0
}
