const overhead = Perch { insect: :fly, x: 0, y: 400 }

test "a jet straight up strikes the insect overhead with the push that's left" {
  // It meets the fly's edge at 369 mm, and 100 mN × 1000 / 1369 is 73.
  expect fly(Aim { strength: 50 }, [], [overhead]).ending == :insect(0, 73)
}

test "the nearer of two insects takes the jet, whichever is listed first" {
  lower = Perch { insect: :moth, x: 0, y: 200 }
  expect fly(Aim {}, [], [overhead, lower]).ending is :insect(1, _)
  expect fly(Aim {}, [], [lower, overhead]).ending is :insect(0, _)
}

test "a thin bough shields an insect from the fastest jet" {
  bough = Wood { from: at(-100.0, 200.0), to: at(100.0, 200.0), radius: 8.0 }
  expect fly(Aim { strength: 100 }, [bough], [overhead]).ending == :wood
}

test "a jet that meets nothing falls back into the water" {
  // It leaves at 1040 mm a second, so it's up for 2 × 1040 / 700 seconds.
  flight = fly(Aim { strength: 10 }, [], [])
  expect flight.ending == :nothing and flight.seconds.is_near(2.971, 0.005)
}

test "a strong jet that meets nothing ends in the treetops" {
  // 2300 t - 350 t² comes to 800 mm when t is 0.369.
  flight = fly(Aim { strength: 100 }, [], [])
  expect flight.ending == :nothing and flight.seconds.is_near(0.369, 0.005)
}

test "a slanting jet that's aimed straight at the image flies over the insect" {
  strength = each(40, 70, 100)
  perch = Perch { insect: :fly, x: 400, y: 300 }
  image = optics.apparent(0.0, perch.place())
  expect (image - optics.eye_at(0.0)).lean().round() == 34.0
  expect fly(Aim { angle: 34, strength }, [], [perch]).ending is not :insect(_, _)
  expect fly(Aim { angle: 43, strength }, [], [perch]).ending is :insect(0, _)
}

test "no jet gets out past the trunks" (aim: Aim) {
  expect aim.jet_at(fly(aim, [], []).seconds).x.abs() < 690.0
}
