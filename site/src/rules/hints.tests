import random
import ./pools
import ./race { Across }
import ./samples { pool_named, pool_with, random_aim }
import ./shot { Shot }
import ./vector { at }
import ./winning { after_winning, expect_hints_to_earn_three_stars }
import ./wood { Wood }

test "in the second evening, following the hints earns three stars, whichever angles win" {
  set_time_limit(120s)
  expect_hints_to_earn_three_stars(each(pools.second_evening))
}

test "in the first evening, a hint is the coach's best opening at the first insect" {
  pool = each(pools.first_evening)
  :first(opening) = of(Supper(pool)) else panic("there's no hint")
  expect opening == coach.best_opening_at(pool.perches[0], pool, pool.perches)
}

fn pip_at(x: Across) -> Rival { Rival { fish: :pip, post: :waits_at(x) } }

// These are so high that they can hardly be knocked aside.
const left_beetle = Perch { insect: :beetle, x: -400, y: 760 }
const right_beetle = Perch { insect: :beetle, x: 400, y: 760 }
const low_moth = Perch { insect: :moth, x: -400, y: 250 }

test "a hint passes over an easy insect whose fall would draw a rival to the other" {
  beetle = Perch { ..left_beetle, x: -130 }
  pool = pool_with([low_moth, beetle], rivals: [pip_at(50)], rivals_creep: true)
  easiest = choices_in(pool, stands_in(pool))[0].opening
  expect easiest.perch == low_moth
  expect after_winning(easiest, Supper(pool)).all(supper => of(supper) == :no_way)
  expect_hints_to_earn_three_stars(pool)
}

test "a hint clears away an insect that screens another" {
  // The beetle can only be felled from almost straight below, and the moth is just under it.
  moth = Perch { insect: :moth, x: -420, y: 700 }
  pool = pool_with([Perch { ..left_beetle, x: -420, y: 800 }, moth], rivals_creep: true)
  expect choices_in(pool, stands_in(pool)).all(choice => choice.opening.perch == moth)
  expect_hints_to_earn_three_stars(pool)
}

test "if one insect can't be won, a hint offers another, and then says that it has none" {
  // No jet comes near the beetle with enough push but from where it's braced.
  hopeless = Perch { ..right_beetle, y: 830, is_wary: true }
  supper = Supper(pool_with([hopeless, low_moth], rivals: [pip_at(0)], rivals_creep: true))
  :lone(opening) = of(supper) else panic("it didn't offer one insect")
  expect opening.perch == low_moth and of(after_winning(opening, supper)[0]) == :no_way
}

test "with too few spits left to win them all, a hint offers one insect" {
  var supper = Supper(pool_named("The Watchers"))
  for _ in 0..4 { _ = supper.spit(Aim { position: 48, angle: 60 }) }
  expect of(supper) is :first(_)
  _ = supper.spit(Aim { position: 48, angle: 60 })
  expect of(supper) is :lone(_)
}

test "an insect that only one or two angles win is still a way to win them all" {
  // It's small, and far beyond where you can swim.
  far = Perch { insect: :firefly, x: 640, y: 790, is_wary: true }
  roof = Wood { from: at(690.0, 100.0), to: at(0.0, 100.0), radius: 15.0 }
  pool = pool_with([far], boughs: [roof], rivals_creep: true)
  expect of(Supper(pool)) is :first(opening) and opening.leeway < 3
}

test "in any pool, a hint finds an insect that only a finer shot wins" {
  var close = Supper(pool_named("Close Enough"))
  _ = close.spit(Aim { position: 7, angle: 18, strength: 90 })
  _ = close.spit(Aim { position: 3, angle: -25, strength: 90 })
  beetle = close.perched[0]
  hopeless = Perch { ..right_beetle, y: 830, is_wary: true }
  perches: List<Perch> = each([beetle], [hopeless, beetle])
  rivals_creep = each(false, true)
  supper = Supper(Pool { ..close.pool, perches, rivals_creep })
  expect rough_hint(supper) is none
  hint = of(supper)
  opening = hint.opening() else panic("it gave up")
  expect opening.perch == beetle and after_winning(opening, supper).size == opening.leeway == 6
  expect (hint is :lone(_)) == (rivals_creep and perches.size == 2)
}

test "a last insect is offered though only one angle wins it" {
  var supper = Supper(pool_named("Special Delivery"))
  _ = supper.spit(Aim { position: 31, angle: -28, strength: 46 })
  _ = supper.spit(Aim { position: -17, angle: 47, strength: 79 })
  :first(opening) = of(supper) else panic("it gave up")
  expect opening.aim == Aim { position: 0, angle: -34, strength: 46 }
  expect after_winning(opening, supper).size == 1
}

test "a hint outlasts another insect's fall, unless that moves a post" {
  rivals_creep = each(false, true)
  before = Supper(Pool { ..pool_named("The Watchers"), rivals_creep })
  var after = copy before
  expect after.spit(Aim {}).outcome is :fell(_)
  hint = Hint.first(Opening { perch: before.perched[0], aim: Aim {}, leeway: 1 })
  expect hint.lasts(before, before) and hint.lasts(before, after) == not rivals_creep
  expect Hint.no_way.lasts(before, before) and not Hint.no_way.lasts(before, after)
}

type Few = List<Aim> where it.size <= 3

test "however a supper has gone, a hint's shot wins its insect" (number: u8, aims: Few) {
  set_time_limit(120s)
  var supper = Supper(pools.second_evening[Int(number) % pools.second_evening.size])
  for aim in aims {
    // Most aims miss, so this one is turned toward the first insect.
    angle = coach.direct_angle(aim, supper.perched[0]).clamp(-65, 65)
    _ = supper.spit(Aim { ..aim, angle })
    if supper.is_over() { return }
  }

  if of(supper).opening() is some(opening) {
    expect after_winning(opening, supper).size == opening.leeway >= 1
  }
}

// The most angles that feed you from any one place and strength. It takes every shot there is.
fn most_winning_angles(supper: Supper) -> Int {
  var most = 0
  for position in -48..=48 {
    for strength in 10..=100 {
      var wins = 0
      for angle in -65..=65 {
        outcome = Shot(Aim { position, angle, strength }, supper.pool, supper.perched).outcome
        if outcome is :fell(fall) and fall.eater.fish == :you { wins += 1 }
      }

      most = max(most, wins)
    }
  }

  most
}

// Fells a pool's insects with random shots, whoever eats them, until no rough shot wins one.
fn tight_spot(pool: Pool, seed: Int) -> Supper? {
  var rng = random.new(seed), supper = Supper(pool)
  for _ in 0..1000 {
    aim = random_aim(edit rng)
    if Shot(aim, supper.pool, supper.perched).outcome is not :fell(_) { continue }
    _ = supper.spit(aim)
    if supper.is_over() { return none }
    if rough_hint(supper) is none { return supper }
  }

  none
}

test "in a tight spot, a hint does as well as taking every shot there is" {
  set_time_limit(120s)

  // No tight spot has been found in The Watchers.
  pool = each(pools.second_evening[1..])
  var seed = each(0, 1000)
  while tight_spot(pool, seed) is none { seed += 1 }
  supper = tight_spot(pool, seed) else panic("the same shots went another way")
  (hint, most) = (of(supper), most_winning_angles(supper))
  expect (hint == :no_way) == (most == 0) and (hint.opening()?.leeway else 0) == most
}
