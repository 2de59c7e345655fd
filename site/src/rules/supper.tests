import ./pool { Rival }
import ./samples { pool_with }

const pip = Rival { fish: :pip, post: :waits_at(300) }

// Pip waits right under the third fly, so a shot straight up at that one feeds Pip.
fn three_flies() -> Supper {
  flies = [-400, -200, 300].map(x => Perch { insect: :fly, x, y: 300 })
  Supper(Pool { ..pool_with(flies, rivals: [pip]), spare_spits: 2 })
}

// The supper after a shot straight up from each position.
fn after(positions: [jet.Position], take supper: Supper = three_flies()) -> Supper {
  for position in positions { _ = supper.spit(Aim { position }) }
  supper
}

test "each fallen insect is one fish's meal, and uses one spit" {
  supper = after([30, -40])
  expect supper.meals.map(meal => (meal.perch.x, meal.eater)) == [(300, :pip), (-400, :you)]
  expect supper.perched.map(perch => perch.x) == [-200]
  expect supper.spits_left() == 3 and not supper.is_over()
}

test "an insect that has been eaten can't be struck again" {
  supper = after([-40, -40])
  expect supper.meals.size == 1 and supper.wasted_spits == 1
}

test "supper ends when the insects or the spits run out" {
  expect after([-40, -20, 30]).is_over()
  expect not after([0, 0, 0, 0]).is_over()
  expect after([0, 0, 0, 0, 0]).is_over()
}

test "stars are for half, for all, and for all with no waste" {
  expect after([-40, 30]).stars() == 0
  expect after([-40, -20, 30]).stars() == 1

  alone = Supper(Pool { ..three_flies().pool, rivals: [] })
  expect after([-40, 0, -20, 30], supper: alone).stars() == 2
  expect after([-40, -20, 30], supper: alone).stars() == 3
}

test "the fishes' meals add up to the insects that have gone" (aims: List<Aim>) {
  var supper = three_flies()
  for aim in aims {
    if supper.is_over() { break }
    _ = supper.spit(aim)
    expect Fish.all.sum(fish => supper.meals_of(fish)) == 3 - supper.perched.size
  }
}

test "exactly half of the insects is enough for a star" {
  two = Supper(Pool { ..three_flies().pool, perches: three_flies().perched[1..] })
  expect after([30], supper: two).stars() == 0
  expect after([30, -20], supper: two).stars() == 1
}

fn creeping(rivals: [Rival]) -> Supper {
  Supper(Pool { ..three_flies().pool, rivals, rivals_creep: true })
}

const moss = Rival { fish: :moss, post: :waits_at(-290) }
const sly = Rival { fish: :sly, post: :follows(-200) }

// Where the rivals are for a spit from the middle.
fn posts(supper: Supper) -> List<Int> { supper.pool.swimmers(0)[1..].map(it => it.x) }

test "after a fall, a waiting rival creeps 15 cm or to the splash, and a follower doesn't" {
  expect posts(after([-40], supper: creeping([pip, moss, sly]))) == [150, -400, -200]
  expect posts(after([-40, -20], supper: creeping([pip, moss, sly]))) == [0, -250, -200]
}

test "they creep whoever ate, and may come to share a post" {
  supper = after([30], supper: creeping([pip, Rival { ..moss, post: :waits_at(450) }]))
  expect supper.meals_of(:pip) == 1 and posts(supper) == [300, 300]
}

test "a rival races from its new post" {
  // Pip is a slow swimmer, and has been drawn 30 cm from the third fly.
  expect after([-40, -20, 30], supper: creeping([pip])).stars() == 3
}

test "a spit that fells nothing moves nobody, and nor does a fall where rivals don't creep" {
  var supper = after([0], supper: creeping([pip, moss]))
  expect supper.spit(Aim { position: -40, strength: 10 }).outcome is :held(_, _)
  expect posts(supper) == [300, -290]
  expect posts(after([-40])) == [300]
}

test "a supper remembers where its rivals began" {
  expect after([-40, -20], supper: creeping([pip, moss])).fresh_pool.rivals == [pip, moss]
}
