import ./coarse_search
import ./falls { expect_never_stuck, expect_solid_wood }
import ./jet { Aim, Strength }
import ./samples { fall_of, first_shot, pool_named }
import ./shot { Fall, Shot }
import ./supper { Supper }

test "each of the first evening's pools can be won with three stars, with some room for error" {
  var supper = Supper(each(first_evening))
  while not supper.is_over() {
    opening =
      coarse_search.best_opening(supper.pool, supper.perched) else panic("there's no way to win")
    expect opening.leeway >= 3
    _ = supper.spit(opening.aim())
  }

  expect supper.stars() == 3
}

test "only First Bite has the beginner's prompts" {
  expect all.filter(pool => pool.has_prompts).map(pool => pool.name) == ["First Bite"]
}

test "no insect is inside a bough, and no fish is in a pool twice" {
  pool = each(all)
  for it in pool.perches {
    expect not pool.boughs.any(wood => wood.touches(it.place(), it.insect.radius))
  }

  expect Set.of(pool.rivals.map(rival => rival.fish)).size == pool.rivals.size
}

test "the first evening's insects can be won in any order, so there's always a hint to give" {
  pool = each(first_evening)
  for it in pool.perches {
    expect coarse_search.best_opening_at(it, pool, pool.perches) is not none
  }
}

fn race_times(shot: Shot) -> List<(Fish, Int)> {
  shot.swimmers.map(it => (it.fish, it.arrival_ms(fall_of(shot).splash)))
}

// The insects that wood shields from a shot straight up.
fn shielded(name: Str) -> List<Insect> {
  pool = pool_named(name)
  pool.perches
    .filter(it => first_shot(pool, Aim { position: it.x / 10, strength: 100 }).outcome == :blocked)
    .map(it => it.insect)
}

test shielded {
  "The Low Bough" => [:fly, :fly]
  "The Duchess"   => [:fly, :spider]
  "The Thicket"   => [:spider, :firefly, :fly]
}

test "in Off the Trunk, a hard shot bounces the right cricket back to you" {
  shot = first_shot(pool_named("Off the Trunk"), Aim { position: 20, angle: 27, strength: 100 })
  fall = fall_of(shot)
  expect fall.perch == perch(:cricket, 420, 340) and fall.push == 148
  expect fall.splash == 204 and fall.eater.fish == :you
  expect race_times(shot) == [(:you, 1073), (:moss, 5191), (:pip, 1569)]
}

test "the first fish there keeps the spot, though you too could be there before the insect" {
  shot = first_shot(pool_named("Pip"), Aim { position: -24, angle: 12, strength: 60 })
  fall = fall_of(shot)
  expect fall.perch == perch(:fly, -140, 380) and fall.push == 88
  expect fall.splash.abs() < 5 and fall.tumble.seconds().is_near(1.94, 0.005)
  expect race_times(shot) == [(:you, 1577), (:pip, 866)] and fall.eater.fish == :pip
}

// What falls from a spread of first shots.
fn sampled_falls(pool: Pool, strengths: [Strength] = [20, 40, 60, 80, 100]) -> List<Fall> {
  var falls = List<Fall>()
  for position in -48..=48 by 6 {
    for angle in -64..=64 by 4 {
      for strength in strengths {
        shot = first_shot(pool, Aim { position, angle, strength })
        if shot.outcome is :fell(fall) { falls.push(fall) }
      }
    }
  }

  falls
}

// How many fall, how many of those you eat, and the sums of their splashes and of their steps.
fn totals(name: Str) -> (Int, Int, Int, Int) {
  falls = sampled_falls(pool_named(name))
  (
    falls.size,
    falls.count(fall => fall.eater.fish == :you),
    falls.sum(fall => fall.splash),
    falls.sum(fall => fall.tumble.path.size),
  )
}

// These were recorded from the game, so they only say that its pools without boughs haven't
// changed.
test totals {
  "First Bite"    => (377, 346, -1933, 91740)
  "Pip"           => (292, 101, 9796, 68995)
  "Hard Shells"   => (166, 109, -13691, 31147)
  "Sly"           => (409, 143, -10353, 101032)
  "Off the Trunk" => (341, 216, -4886, 87362)
  "Lanterns"      => (337, 69, 2265, 75038)
}

test "in The Duchess, each insect can be won with only just enough push" {
  pool = pool_named("The Duchess")
  falls = sampled_falls(pool, strengths: [25, 45, 60])
  for it in pool.perches {
    expect falls.any(fall => {
      fall.perch == it and fall.push <= it.insect.grip + 10 and fall.eater.fish == :you
    })
  }
}

test "The Low Bough's moth doesn't drop through the left bough" {
  pool = pool_named("The Low Bough")
  fall = fall_of(first_shot(pool, Aim { position: 1, angle: -12, strength: 90 }))
  expect fall.perch.insect == :moth and fall.push == 120
  expect_solid_wood(fall.tumble, :moth, pool.boughs)
}

test "The Thicket's cricket doesn't slip through the left bough, beside the trunk" {
  pool = pool_named("The Thicket")
  fall = fall_of(first_shot(pool, Aim { position: 47, angle: -35, strength: 84 }))
  expect fall.perch.insect == :cricket and fall.push == 121
  expect_solid_wood(fall.tumble, :cricket, pool.boughs)
}

test "in every pool, what falls stays out of the wood, keeps moving and lands in six seconds" {
  set_time_limit(120s)
  pool = each(all)
  for fall in sampled_falls(pool) {
    expect_solid_wood(fall.tumble, fall.perch.insect, pool.boughs)
    expect_never_stuck(fall.tumble)
  }
}
