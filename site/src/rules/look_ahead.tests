import ./samples { pool_with }
import ./supper { Supper }
import ./vector { at }
import ./winning { after_winning, expect_hints_to_earn_three_stars }
import ./wood { Wood }

fn first_choices(pool: Pool) -> List<Opening> {
  choices_in(sweeps_in(pool, pool.perches), pool, pool.perches).map(choice => choice.opening)
}

test "a hint passes over an easy insect whose fall would draw a rival to the other" {
  // The beetle is so high that it can hardly be knocked aside.
  beetle = Perch { insect: :beetle, x: -130, y: 760 }
  moth = Perch { insect: :moth, x: -400, y: 250 }
  pip = Rival { fish: :pip, post: :waits_at(50) }
  pool = pool_with([moth, beetle], rivals: [pip], rivals_creep: true)
  easiest = first_choices(pool)[0]
  expect easiest.stand.perch == moth
  expect after_winning(easiest, Supper(pool)).all(supper => hints.of(supper) == :no_way)
  expect_hints_to_earn_three_stars(pool)
}

test "a hint clears away an insect that screens another" {
  // The beetle can only be felled from almost straight below, and the moth is just under it.
  moth = Perch { insect: :moth, x: -420, y: 700 }
  pool = pool_with([Perch { insect: :beetle, x: -420, y: 800 }, moth], rivals_creep: true)
  expect first_choices(pool).all(opening => opening.stand.perch == moth)
  expect_hints_to_earn_three_stars(pool)
}

test "an insect that only one or two angles win is still a way to win them all" {
  // It's small, and far beyond where you can swim.
  far = Perch { insect: :firefly, x: 640, y: 790, is_wary: true }
  roof = Wood { from: at(690.0, 100.0), to: at(0.0, 100.0), radius: 15.0 }
  pool = pool_with([far], boughs: [roof], rivals_creep: true)
  expect hints.of(Supper(pool)) is :first(opening) and opening.leeway < 3
}
