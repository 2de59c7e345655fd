// One sitting at a pool: which insects are left, who has eaten what, and how many spits remain.
import ./insect { Perch }
import ./jet { Aim }
import ./pool { Pool, has_reacted }
import ./race { Fish }
import ./shot { Shot }

pub data Meal { perch: Perch, eater: Fish }
pub type Stars = Int where 0 <= it <= 3

// `pool` has the rivals at their present posts, and `fresh_pool` has them where they began.
pub type Supper {
  pub readonly fresh_pool: Pool,
  pub readonly pool: Pool,
  pub readonly perched: List<Perch>,
  pub readonly meals: List<Meal> = [],
  pub readonly wasted_spits: Int = 0,
}
  // Each insect is either on its leaf or in one fish, so none is lost, shared or eaten twice.
  claim every perch: Perch {
    @pool.perches.count(other => other == perch)
      == @perched.count(other => other == perch) + @meals.count(meal => meal.perch == perch)
  }
  claim @pool.perches.size == @perched.size + @meals.size
  // Where rivals don't creep, and before anything has fallen, the pool is as it was found.
  claim if not @fresh_pool.rivals_creep or @meals.is_empty() { identical(@pool, @fresh_pool) }
  claim 0 <= @wasted_spits <= @perched.size + @pool.spare_spits

pub fn Supper.new(take pool: Pool) -> Supper {
  claim identical(result.pool, old pool) and result.perched == result.pool.perches
  claim identical(result.fresh_pool, old pool)
  claim result.meals.is_empty() and result.wasted_spits == 0

  Supper { perched: pool.perches, fresh_pool: pool, pool }
}

// There's a spit for each insect, and a few to spare.
pub fn Supper.spits_left(self) -> Int {
  claim result == @pool.perches.size + @pool.spare_spits - (@meals.size + @wasted_spits)

  @perched.size + @pool.spare_spits - @wasted_spits
}

pub fn Supper.is_over(self) -> Bool {
  claim result == (@meals.size == @pool.perches.size or @spits_left() <= 0)

  @perched.is_empty() or @spits_left() == 0
}

pub fn Supper.meals_of(self, fish: Fish) -> Size { @meals.count(meal => meal.eater == fish) }

// Whether a shot was taken at the supper `before`, and left it as `after`. A shot that fells an
// insect makes one meal of it, and draws the rivals that creep. Any other is wasted, and moves
// nobody.
pub spec fn leads_to(before: Supper, taken: Shot, after: Supper) -> Bool {
  shot.is_taken_with(taken, taken.aim, before.pool, before.perched)
    and identical(after.fresh_pool, before.fresh_pool)
    and if taken.outcome is :fell(fall) {
      after.meals == before.meals + [Meal { perch: fall.perch, eater: fall.eater.fish }]
        and after.wasted_spits == before.wasted_spits
        and has_reacted(before.pool, after.pool, fall.splash)
    } else {
      after.meals == before.meals
        and identical(after.pool, before.pool)
        and after.perched == before.perched
        and after.wasted_spits == before.wasted_spits + 1
    }
}

pub fn Supper.spit(edit self, aim: Aim) -> Shot {
  require not @is_over()
  claim result.aim == aim and leads_to(old self, result, self)
  claim @spits_left() == old @spits_left() - 1

  // Playing on never costs a star that's been earned.
  claim @stars() >= old @stars()

  taken = Shot(aim, @pool, @perched)
  if taken.outcome is :fell(fall) and taken.flight.ending is :insect(index, _) {
    @meals.push(Meal { perch: @perched.remove(index), eater: fall.eater.fish })
    @pool.react_to(fall.splash)
  } else {
    @wasted_spits += 1
  }

  taken
}

// One star is for eating half of the insects, two for eating them all, and three for doing that
// without a wasted spit.
pub fn Supper.stars(self) -> Stars {
  spec yours = @meals.count(meal => meal.eater == :you)
  claim (result >= 1) == (yours >= @pool.perches.size - yours)
  claim (result >= 2) == (@perched.is_empty() and every meal in @meals { meal.eater == :you })
  claim (result == 3) == (result >= 2 and @wasted_spits == 0)

  eaten = @meals_of(:you)
  if eaten == @pool.perches.size {
    return if @wasted_spits == 0 { 3 } else { 2 }
  }

  if eaten * 2 >= @pool.perches.size { 1 } else { 0 }
}
