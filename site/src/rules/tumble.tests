import ./vector { leaning }

const beetle = Perch { insect: :beetle, x: 0, y: 350 }

test "an insect that's knocked sideways lands where a thrown stone would, less its drag" {
  // 350 mm takes a second to fall, and it sets off at 90 + 9 × 10 mm a second.
  tumble = Tumble(beetle, at(1.0, 0.0), 10, [])
  expect tumble.seconds().is_near(1.02, 0.02)
  expect tumble.splash().x.is_near(174.0, 3.0)
}

test "more push to spare sends it further, the way that the jet was going" {
  soft = Tumble(beetle, leaning(-30.0), 5, []).splash().x
  hard = Tumble(beetle, leaning(-30.0), 40, []).splash().x
  expect hard < soft < 0.0
}

test "it bounces back off a trunk" {
  near_trunk = Perch { ..beetle, x: 500 }
  expect Tumble(near_trunk, at(1.0, 0.0), 80, []).splash().x < 300.0
}

test "it reaches the water even from a level bough" {
  shelf = Wood { from: at(-200.0, 250.0), to: at(200.0, 250.0), radius: 15.0 }
  tumble = Tumble(beetle, at(0.0, 1.0), 1, [shelf])
  expect tumble.splash() == at(0.0, 0.0) and 4.0 < tumble.seconds() < 5.5
}

type Degrees = Int where -180 <= it <= 180
type Spare = Int where 1 <= it <= 180

test "it goes from its leaf to the water, between the trunks" (
  insect: Insect,
  degrees: Degrees,
  spare: Spare,
) {
  tumble = Tumble(Perch { insect, x: 400, y: 500 }, leaning(F64(degrees)), spare, [])
  expect tumble.place_at(-1.0) == at(400.0, 500.0)
  expect tumble.place_at(99.0).distance_to(tumble.splash()) < 1e-9
  expect tumble.splash().y == 0.0 and tumble.splash().x.abs() < 650.0
}

test "a bough that's close to a trunk can't shove an insect into that trunk" {
  side = each(-1, 1)
  root = Wood { from: at(F64(side) * 625.0, 0.0), to: at(F64(side) * 625.0, 200.0), radius: 15.0 }
  tumble = Tumble(Perch { ..beetle, x: side * 636, y: 60 }, at(0.0, -1.0), 30, [root])
  expect tumble.path.all(place => place.x.abs() < 650.0)
}

test "a sloping bough turns it downhill" {
  side = each(-1.0, 1.0)
  slope = Wood { from: at(-100.0 * side, 250.0), to: at(100.0 * side, 150.0), radius: 15.0 }
  expect Tumble(beetle, at(0.0, -1.0), 1, [slope]).splash().x * side > 200.0
}

type Across = Int where -690 <= it <= 690
type Height = Int where 0 <= it <= 700
type Boughs = List<(Across, Height, Across, Height)> where it.size <= 4

test "it lands within ten seconds, wherever the boughs are" (
  insect: Insect,
  degrees: Degrees,
  spare: Spare,
  ends: Boughs,
) {
  boughs = ends.map(it => {
    Wood { from: at(F64(it.0), F64(it.1)), to: at(F64(it.2), F64(it.3)), radius: 15.0 }
  })

  tumble = Tumble(Perch { insect, x: -400, y: 500 }, leaning(F64(degrees)), spare, boughs)
  expect tumble.seconds() < 10.0

  // It has fallen to the surface, and wasn't just put there.
  expect tumble.path[tumble.path.size - 2].y < 30.0
}
