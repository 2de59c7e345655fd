import ./samples { pool_named }

const overhead = Perch { insect: :fly, x: 0, y: 400 }

test "a jet straight up strikes the insect overhead with the push that's left" {
  // It meets the fly's edge at 369 mm, and 100 mN × 1000 / 1369 is 73.
  expect fly(Aim { strength: 50 }, [], [overhead]).ending == :insect(0, 73)
}

test "the nearer of two insects takes the jet, whichever is listed first" {
  lower = Perch { insect: :moth, x: 0, y: 200 }
  expect fly(Aim {}, [], [overhead, lower]).ending is :insect(1, _)
  expect fly(Aim {}, [], [lower, overhead]).ending is :insect(0, _)
}

test "a thin bough shields an insect from the fastest jet" {
  bough = Wood { from: at(-100.0, 200.0), to: at(100.0, 200.0), radius: 8.0 }
  expect fly(Aim { strength: 100 }, [bough], [overhead]).ending == :wood
}

test "a jet that meets nothing falls back into the water" {
  // It leaves at 1040 mm a second, so it's up for 2 × 1040 / 700 seconds.
  flight = fly(Aim { strength: 10 }, [], [])
  expect flight.ending == :nothing and flight.seconds().is_near(2.971, 0.005)
}

test "a strong jet that meets nothing ends in the treetops" {
  // 2300 t - 350 t² comes to 800 mm when t is 0.369.
  flight = fly(Aim { strength: 100 }, [], [])
  expect flight.ending == :nothing and flight.seconds().is_near(0.369, 0.005)
}

test "a slanting jet that's aimed straight at the image flies over the insect" {
  strength = each(40, 70, 100)
  perch = Perch { insect: :fly, x: 400, y: 300 }
  image = optics.apparent(0.0, perch.place())
  expect (image - optics.eye_at(0.0)).lean().round() == 34.0
  expect fly(Aim { angle: 34, strength }, [], [perch]).ending is not :insect(_, _)
  expect fly(Aim { angle: 43, strength }, [], [perch]).ending is :insect(0, _)
}

test "no jet gets out past the trunks" (aim: Aim) {
  expect aim.jet_at(fly(aim, [], []).seconds()).x.abs() < 690.0
}

// A drop of water that's moved on a tenth of a millisecond at a time, by the README's rules alone.
data Drop { x: F64, y: F64, rightward: F64, upward: F64, traveled: F64 = 0.0 }

fn Drop.new(aim: Aim) -> Drop {
  radians = F64(aim.angle).to_radians()
  speed = 900.0 + 14.0 * F64(aim.strength)
  Drop {
    x: F64(aim.position) * 10.0 + 90.0 * radians.tan(),
    y: 0.0,
    rightward: speed * radians.sin(),
    upward: speed * radians.cos(),
  }
}

fn Drop.move_on(edit self) {
  @x += @rightward * 0.0001
  @upward -= 700.0 * 0.00005
  @y += @upward * 0.0001
  @traveled += @rightward.hypot(@upward) * 0.0001
  @upward -= 700.0 * 0.00005
}

// This is negative once the jet is touching.
fn Drop.clearance(self, perch: Perch) -> F64 {
  (@x - F64(perch.x)).hypot(@y - F64(perch.y)) - perch.insect.radius - 5.0
}

test "a jet goes where a finely stepped drop does, and only grazes what it doesn't strike" {
  pool = pool_named(each("The Low Bough", "The Thicket", "Lanterns"))
  (position, strength) = each((-48, 100), (-13, 10), (30, 55))
  var strikes = 0
  for angle in -65..=65 by 2 {
    aim = Aim { position, angle, strength }
    flight = fly(aim, pool.boughs, pool.perches)
    var drop = Drop(aim)
    for tick in 1..=(flight.seconds() * 10_000.0).round().to_int_clamped(0, 99_999) {
      drop.move_on()

      // The last step goes into whatever is struck.
      if F64(tick) / 10_000.0 > flight.seconds() - 0.004 { continue }
      expect pool.perches.all(perch => drop.clearance(perch) > -0.5)
      expect not pool.boughs.any(bough => bough.touches(at(drop.x, drop.y), -0.6))
      expect drop.x.abs() < 650.0
    }

    expect aim.jet_at(flight.seconds()).distance_to(at(drop.x, drop.y)) < 0.2
    expect aim.jet_velocity(flight.seconds()).distance_to(at(drop.rightward, drop.upward)) < 0.1
    if flight.ending is :insect(index, push) {
      strikes += 1
      expect drop.clearance(pool.perches[index]) < 0.2
      expect F64(push).is_near(F64(strength) * 2.0 / (1.0 + drop.traveled / 1000.0), 0.55)
    }
  }

  expect strikes > 0
}
