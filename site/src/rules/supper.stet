// One sitting at a pool: which insects are left, who has eaten what, and how many spits remain.
import ./insect { Perch }
import ./jet { Aim }
import ./pool { Pool }
import ./race { Fish }
import ./shot { Shot }

pub data Meal { perch: Perch, eater: Fish }
pub type Stars = Int where 0 <= it <= 3

pub type Supper {
  pub readonly pool: Pool,
  pub readonly perched: List<Perch>,
  pub readonly meals: List<Meal> = [],
  pub readonly wasted_spits: Int = 0,
}
  // Each insect is either on its leaf or in one fish, so none is lost, shared or eaten twice.
  claim every perch: Perch {
    @pool.perches.count(other => other == perch)
      == @perched.count(other => other == perch) + @meals.count(meal => meal.perch == perch)
  }
  claim @pool.perches.size == @perched.size + @meals.size
  claim 0 <= @wasted_spits <= @perched.size + @pool.spare_spits

pub fn Supper.new(take pool: Pool) -> Supper { Supper { perched: pool.perches, pool } }

// There's a spit for each insect, and a few to spare.
pub fn Supper.spits_left(self) -> Int { @perched.size + @pool.spare_spits - @wasted_spits }

pub fn Supper.is_over(self) -> Bool { @perched.is_empty() or @spits_left() == 0 }
pub fn Supper.meals_of(self, fish: Fish) -> Size { @meals.count(meal => meal.eater == fish) }

pub fn Supper.spit(edit self, aim: Aim) -> Shot {
  require not @is_over()
  claim identical(@pool, old @pool) and shot.is_taken_with(result, aim, @pool, old @perched)
  claim @spits_left() == old @spits_left() - 1
  claim if result.outcome is :fell(fall) {
    @meals == old @meals + [Meal { perch: fall.perch, eater: fall.eater.fish }]
  } else {
    @meals == old @meals and @perched == old @perched
  }

  taken = Shot(aim, @pool, @perched)
  if taken.outcome is :fell(fall) and taken.flight.ending is :insect(index, _) {
    @meals.push(Meal { perch: @perched.remove(index), eater: fall.eater.fish })
  } else {
    @wasted_spits += 1
  }

  taken
}

// One star is for eating half of the insects, two for eating them all, and three for doing that
// without a wasted spit.
pub fn Supper.stars(self) -> Stars {
  eaten = @meals_of(:you)
  if eaten == @pool.perches.size {
    return if @wasted_spits == 0 { 3 } else { 2 }
  }

  if eaten * 2 >= @pool.perches.size { 1 } else { 0 }
}
