import random
import ./insect { Perch }
import ./jet { Aim }
import ./pool { Pool, Rival }
import ./pools
import ./samples { pool_named, pool_with, random_aim }
import ./shot { Shot }
import ./stand { Stand }
import ./winning { after_winning, expect_hints_to_earn_three_stars }

test "in the second evening, following the hints earns three stars, whichever angles win" {
  set_time_limit(120s)
  expect_hints_to_earn_three_stars(each(pools.second_evening))
}

test "in the first evening, a hint is the coarse search's best opening at the first insect" {
  pool = each(pools.first_evening)
  :first(opening) = of(Supper(pool)) else panic("there's no hint")
  expect opening == coarse_search.best_opening_at(pool.perches[0], pool, pool.perches)
}

// No jet comes near it with enough push but from where it's braced.
const hopeless = Perch { insect: :beetle, x: 400, y: 830, is_wary: true }

test "if one insect can't be won, a hint offers another, and then says that it has none" {
  moth = Perch { insect: :moth, x: -400, y: 250 }
  pip = Rival { fish: :pip, post: :waits_at(0) }
  supper = Supper(pool_with([hopeless, moth], rivals: [pip], rivals_creep: true))
  :lone(opening) = of(supper) else panic("it didn't offer one insect")
  expect opening.stand.perch == moth and of(after_winning(opening, supper)[0]) == :no_way
}

test "with too few spits left to win them all, a hint offers one insect" {
  var supper = Supper(pool_named("The Watchers"))
  for _ in 0..4 { _ = supper.spit(Aim { position: 48, angle: 60 }) }
  expect of(supper) is :first(_)
  _ = supper.spit(Aim { position: 48, angle: 60 })
  expect of(supper) is :lone(_)
}

test "in any pool, a hint finds an insect that only a finer shot wins" {
  var close = Supper(pool_named("Close Enough"))
  _ = close.spit(Aim { position: 7, angle: 18, strength: 90 })
  _ = close.spit(Aim { position: 3, angle: -25, strength: 90 })
  beetle = close.perched[0]
  perches: List<Perch> = each([beetle], [hopeless, beetle])
  rivals_creep = each(false, true)
  supper = Supper(Pool { ..close.pool, perches, rivals_creep })
  expect coarse_hint(supper) is none
  hint = of(supper)
  opening = hint.opening() else panic("it gave up")
  expect opening.stand.perch == beetle
    and after_winning(opening, supper).size == opening.leeway == 6
  expect (hint is :lone(_)) == (rivals_creep and perches.size == 2)
}

test "a last insect is offered though only one angle wins it" {
  var supper = Supper(pool_named("Special Delivery"))
  _ = supper.spit(Aim { position: 31, angle: -28, strength: 46 })
  _ = supper.spit(Aim { position: -17, angle: 47, strength: 79 })
  :first(opening) = of(supper) else panic("it gave up")
  expect opening.aim() == Aim { position: 0, angle: -34, strength: 46 }
  expect after_winning(opening, supper).size == 1
}

test "a hint outlasts another insect's fall, unless that moves a post" {
  rivals_creep = each(false, true)
  before = Supper(Pool { ..pool_named("The Watchers"), rivals_creep })
  var after = copy before
  expect after.spit(Aim {}).outcome is :fell(_)
  stand = Stand { perch: before.perched[0], position: 0, strength: 50 }
  hint = Hint.first(Opening { stand, angle: 0, leeway: 1 })
  expect hint.lasts(before, before) and hint.lasts(before, after) == not rivals_creep
  expect Hint.no_way.lasts(before, before) and not Hint.no_way.lasts(before, after)
}

type Few = List<Aim> where it.size <= 3

test "however a supper has gone, a hint's shot wins its insect" (number: u8, aims: Few) {
  set_time_limit(120s)
  var supper = Supper(pools.second_evening[Int(number) % pools.second_evening.size])
  for aim in aims {
    // Most aims miss, so this one is turned toward the first insect.
    stand = Stand { perch: supper.perched[0], position: aim.position, strength: aim.strength }
    _ = supper.spit(stand.aim(stand.direct_angle().clamp(-65, 65)))
    if supper.is_over() { return }
  }

  if of(supper).opening() is some(opening) {
    expect after_winning(opening, supper).size == opening.leeway >= 1
  }
}

// The most angles that feed you from any one place and strength. It takes every shot there is.
fn most_winning_angles(supper: Supper) -> Int {
  var most = 0
  for position in -48..=48 {
    for strength in 10..=100 {
      var wins = 0
      for angle in -65..=65 {
        outcome = Shot(Aim { position, angle, strength }, supper.pool, supper.perched).outcome
        if outcome is :fell(fall) and fall.eater.fish == :you { wins += 1 }
      }

      most = max(most, wins)
    }
  }

  most
}

// Fells a pool's insects with random shots, whoever eats them, until no coarse shot wins one.
fn tight_spot(pool: Pool, seed: Int) -> Supper? {
  var rng = random.new(seed), supper = Supper(pool)
  for _ in 0..1000 {
    aim = random_aim(edit rng)
    if Shot(aim, supper.pool, supper.perched).outcome is not :fell(_) { continue }
    _ = supper.spit(aim)
    if supper.is_over() { return none }
    if coarse_hint(supper) is none { return supper }
  }

  none
}

test "in a tight spot, a hint does as well as taking every shot there is" {
  set_time_limit(120s)

  // No tight spot has been found in The Watchers.
  pool = each(pools.second_evening[1..])
  var seed = each(0, 1000)
  while tight_spot(pool, seed) is none { seed += 1 }
  supper = tight_spot(pool, seed) else panic("the same shots went another way")
  (hint, most) = (of(supper), most_winning_angles(supper))
  expect (hint == :no_way) == (most == 0) and (hint.opening()?.leeway else 0) == most
}
