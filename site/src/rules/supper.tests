import ./pool { Rival }

// Pip waits right under the third fly, so a shot straight up at that one feeds Pip.
fn three_flies() -> Supper {
  Supper(Pool {
    name: "",
    advice: "",
    light: :dusk,
    perches: [-400, -200, 300].map(x => Perch { insect: :fly, x, y: 300 }),
    rivals: [Rival { fish: :pip, post: :waits_at(300) }],
    spare_spits: 2,
  })
}

// The supper after a shot straight up from each position.
fn after(positions: [jet.Position], take supper: Supper = three_flies()) -> Supper {
  for position in positions { _ = supper.spit(Aim { position }) }
  supper
}

test "each fallen insect is one fish's meal, and uses one spit" {
  supper = after([30, -40])
  expect supper.meals.map(meal => (meal.perch.x, meal.eater)) == [(300, :pip), (-400, :you)]
  expect supper.perched.map(perch => perch.x) == [-200]
  expect supper.spits_left() == 3 and not supper.is_over()
}

test "an insect that has been eaten can't be struck again" {
  supper = after([-40, -40])
  expect supper.meals.size == 1 and supper.wasted_spits == 1
}

test "supper ends when the insects or the spits run out" {
  expect after([-40, -20, 30]).is_over()
  expect not after([0, 0, 0, 0]).is_over()
  expect after([0, 0, 0, 0, 0]).is_over()
}

test "stars are for half, for all, and for all with no waste" {
  expect after([-40, 30]).stars() == 0
  expect after([-40, -20, 30]).stars() == 1

  alone = Supper(Pool { ..three_flies().pool, rivals: [] })
  expect after([-40, 0, -20, 30], supper: alone).stars() == 2
  expect after([-40, -20, 30], supper: alone).stars() == 3
}

test "the fishes' meals add up to the insects that have gone" (aims: List<Aim>) {
  var supper = three_flies()
  for aim in aims {
    if supper.is_over() { break }
    _ = supper.spit(aim)
    expect Fish.all.sum(fish => supper.meals_of(fish)) == 3 - supper.perched.size
  }
}

test "exactly half of the insects is enough for a star" {
  two = Supper(Pool { ..three_flies().pool, perches: three_flies().perched[1..] })
  expect after([30], supper: two).stars() == 0
  expect after([30, -20], supper: two).stars() == 1
}
