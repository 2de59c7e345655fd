// What a hint offers, and which of the three searches finds it. Each of those picks its angles in
// its own way, for the reason that's given at its `angles_to_try`. They can count different leeways
// from one stand, so making them alike would change the hints.
import ./coarse_search
import ./fine_search
import ./look_ahead
import ./stand { Opening }
import ./supper { Supper }

// A `lone` insect is offered when no way is found to win all that's left. There's `no_way` if no
// shot at all wins, and `none_found` if there were too many shots to try.
pub type Hint = first(Opening) | lone(Opening) | no_way | none_found

pub fn Hint.opening(self) -> Opening? {
  if self is :first(opening) | :lone(opening) { opening } else { none }
}

// A hint may take more than one try, so it's kept until its insect has gone or a post has moved.
// Any fall may open a way where there was none.
pub fn Hint.lasts(self, before: Supper, after: Supper) -> Bool {
  after.pool.rivals == before.pool.rivals
    and if @opening() is some(opening) {
      after.perched.has(opening.stand.perch)
    } else {
      after.perched == before.perched
    }
}

pub fn of(supper: Supper) -> Hint {
  coarse_hint(supper) else fine_search.hint(supper.pool, supper.perched)
}

// Both of these keep to a coarse grid of places and strengths, so they're quick.
fn coarse_hint(supper: Supper) -> Hint? {
  if supper.pool.rivals_creep {
    look_ahead.hint(supper.pool, supper.perched, supper.spits_left())
  } else {
    :first(try coarse_search.best_opening(supper.pool, supper.perched))
  }
}
