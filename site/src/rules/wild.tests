import ./falls { expect_never_stuck, expect_solid_wood }
import ./jet { Aim }
import ./supper { Supper }
import ./tumble { Tumble }
import ./vector { leaning }
import ./winning { expect_hints_to_earn_three_stars }

test "a wild pool has four insects, and can be won with three stars" {
  var supper = Supper(grow(:wild, each(0..25)))
  expect supper.perched.size == 4
  while not supper.is_over() {
    opening =
      coarse_search.best_opening(supper.pool, supper.perched) else panic("there's no way to win")
    _ = supper.spit(opening.aim())
  }

  expect supper.stars() == 3
}

test "a seed always grows the same pool, and another seed doesn't" {
  kind = each(Kind.all)
  expect grow(kind, 7) == grow(kind, 7) and grow(kind, 7) != grow(kind, 8)
}

// This was recorded before the search was made quicker.
test "a seed grows the wild pool that it always has" {
  expect grow(:wild, 7).perches.map(it => (it.insect, it.x, it.y))
    == [(:spider, 352, 457), (:moth, 49, 331), (:firefly, 200, 305), (:moth, -117, 418)]
}

test "a wary pool has four wary insects and rivals that creep, and its hints earn three stars" {
  set_time_limit(120s)
  pool = grow(:wary, each(0..12))
  expect pool.perches.size == 4 and pool.perches.all(it => it.is_wary)
  expect pool.rivals_creep and pool.rivals.any(it => it.post is :waits_at(_))
  expect_hints_to_earn_three_stars(pool)
}

test "a seed gives both kinds of pool one light and the same boughs, and each its own rivals" {
  (wild, wary) = (grow(:wild, 7), grow(:wary, 7))
  for pool in [wild, wary] {
    expect pool.light == :dusk
    expect pool.boughs.map(it => (it.from, it.to))
      == [(at(-690.0, 119.0), at(-211.0, 229.0)), (at(690.0, 361.0), at(418.0, 231.0))]
  }

  expect wild.rivals.map(it => (it.fish, it.post))
    == [(:moss, :waits_at(-163)), (:duchess, :waits_at(327))]
  expect wary.rivals.map(it => (it.fish, it.post))
    == [(:sly, :follows(-158)), (:moss, :waits_at(397))]
  expect wary.perches.map(it => (it.insect, it.x, it.y))
    == [(:fly, -77, 310), (:cricket, 186, 468), (:fly, -263, 410), (:spider, 337, 477)]
}

type Across = Int where -400 <= it <= 400
type Height = Int where 280 <= it <= 480

// No jet pushes harder than one that comes straight up at full strength. This tries that push and
// weaker ones in every direction, which is more than any shot can do.
test "in any wild pool, what falls stays out of the wood, keeps moving and lands in six seconds" (
  seed: u32,
  insect: Insect,
  x: Across,
  y: Height,
) {
  set_time_limit(120s)
  var rng = random.new(Int(seed))
  boughs = [-1.0, 1.0].map(side => random_bough(edit rng, side))
  perch = Perch { insect, x, y }
  if boughs.any(bough => bough.touches(perch.place(), 80.0)) { return }

  most_spare = Aim { strength: 100 }.push_after(F64(y) - insect.radius - 5.0) - insect.grip
  for spare in [1, most_spare / 3, most_spare] {
    for degrees in -180..180 by 12 {
      tumble = Tumble(perch, leaning(F64(degrees)), spare, boughs)
      expect_solid_wood(tumble, insect, boughs)
      expect_never_stuck(tumble)
    }
  }
}
