// What the tests ask of a hint.
import ./hints
import ./pool { Pool }
import ./stand { Opening }
import ./supper { Supper }

// The suppers that can follow a hint, by spitting at every angle there is.
pub fn after_winning(opening: Opening, supper: Supper) -> List<Supper> {
  var suppers = List<Supper>()
  for angle in -65..=65 {
    var next = supper
    outcome = next.spit(opening.stand.aim(angle)).outcome
    if outcome is :fell(fall) and fall.perch == opening.stand.perch and fall.eater.fish == :you {
      suppers.push(next)
    }
  }

  suppers
}

// Three or more angles win each hinted insect, and the supper is perfect whichever are taken.
pub fn expect_hints_to_earn_three_stars(pool: Pool) {
  var suppers: List<Supper> = [Supper(pool)]
  for _ in pool.perches {
    var later = List<Supper>()
    for supper in suppers {
      :first(opening) = hints.of(supper) else panic("the hints found no way to win them all")
      wins = after_winning(opening, supper)
      expect wins.size >= 3 and wins.size == opening.leeway
      for next in wins {
        if not later.has(next) { later.push(next) }
      }
    }

    suppers = later
  }

  expect suppers.all(supper => supper.stars() == 3)
}
