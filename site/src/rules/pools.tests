import ./coach
import ./supper { Supper }

test "every pool can be won with three stars, with some room for error in each shot" {
  var supper = Supper(all[each(0..all.size)])
  while not supper.is_over() {
    opening = coach.best_opening(supper.pool, supper.perched) else panic("there's no way to win")
    expect opening.leeway >= 3
    _ = supper.spit(opening.aim)
  }

  expect supper.stars() == 3
}

test "no insect is inside a bough, and no fish is in a pool twice" {
  pool = all[each(0..all.size)]
  for it in pool.perches {
    expect not pool.boughs.any(wood => wood.touches(it.place(), it.insect.radius))
  }

  expect Set.of(pool.rivals.map(rival => rival.fish)).size == pool.rivals.size
}

test "the insects can be won in any order, so there's always a hint to give" {
  pool = all[each(0..all.size)]
  for it in pool.perches {
    expect coach.best_opening_at(it, pool, pool.perches) is not none
  }
}
