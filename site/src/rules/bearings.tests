import ./samples { first_shot, pool_named }

test "a shot at one insect's image is about that insect, though it passes nearer another" {
  pool = pool_named("First Bite")
  expect target(first_shot(pool, Aim { position: -20, angle: 36 })).x == 330
}
