import ./supper { Supper }

test "a wild pool has four insects, and can be won with three stars" {
  var supper = Supper(grow(each(0..25)))
  expect supper.perched.size == 4
  while not supper.is_over() {
    opening = coach.best_opening(supper.pool, supper.perched) else panic("there's no way to win")
    _ = supper.spit(opening.aim)
  }

  expect supper.stars() == 3
}

test "a seed always grows the same pool, and another seed doesn't" {
  expect grow(7) == grow(7) and grow(7) != grow(8)
}
