import ./samples { pool_with }
import ./vector { at }
import ./wood { Wood }

test "there's no opening at an insect that's walled off, so the search goes on to the next" {
  hidden = Perch { insect: :fly, x: 0, y: 500 }
  low = Perch { insect: :fly, x: 200, y: 200 }
  roof = Wood { from: at(-690.0, 350.0), to: at(690.0, 350.0), radius: 15.0 }
  pool = pool_with([hidden, low], boughs: [roof])
  expect best_opening(pool, [hidden]) is none
  expect best_opening(pool, [hidden, low])?.stand.perch == low
}
