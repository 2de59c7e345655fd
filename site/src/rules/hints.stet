// What a hint offers. Where rivals creep, one meal can cost you the next, so it looks ahead.
import ./coach { Opening }
import ./drops { Drop, Stand, stands_in }
import ./finer
import ./insect { Perch }
import ./jet { Aim }
import ./pool { Pool, Rival }
import ./supper { Supper }

// A `lone` insect is offered when no way is found to win all that's left. There's `no_way` if no
// shot at all wins, and `none_found` if there were too many shots to try.
pub type Hint = first(Opening) | lone(Opening) | no_way | none_found

pub fn Hint.opening(self) -> Opening? {
  if self is :first(opening) | :lone(opening) { opening } else { none }
}

// A hint may take more than one try, so it's kept until its insect has gone or a post has moved.
// Any fall may open a way where there was none.
pub fn Hint.lasts(self, before: Supper, after: Supper) -> Bool {
  after.pool.rivals == before.pool.rivals
    and if @opening() is some(opening) {
      after.perched.has(opening.perch)
    } else {
      after.perched == before.perched
    }
}

pub fn of(supper: Supper) -> Hint {
  if rough_hint(supper) is some(hint) { return hint }
  match finer.search(supper.pool, supper.perched) {
    :found(opening) if supper.pool.rivals_creep and supper.perched.size > 1 => :lone(opening)
    :found(opening) => :first(opening)
    :no_way => :no_way
    :none_found => :none_found
  }
}

// This only tries a spread of places and strengths, which is quick enough to look ahead with.
fn rough_hint(supper: Supper) -> Hint? {
  if not supper.pool.rivals_creep {
    return :first(try coach.best_opening(supper.pool, supper.perched))
  }

  pool = Pool { ..supper.pool, perches: supper.perched }
  stands = stands_in(pool)
  if supper.spits_left() >= supper.perched.size {
    for kind in Way.all {
      if first_step(kind, stands, pool) is some(opening) { return :first(opening) }
    }
  }

  :lone((try choices_in(pool, stands).first()).opening)
}

// A hint leaves the angle to you, and each angle draws the rivals to another splash. So on a `sure`
// way, three or more angles win each insect, and whichever you take leaves a sure way to the rest.
// On a `narrow` way, it's enough that one does.
type Way = sure | narrow

const sure_leeway = 3

// So that nobody is kept waiting, a search gives up after so many arrangements of insects and
// rivals.
const most_arrangements = 2000

type GaveUp {}

// Whether following the hints wins all of a pool's insects, with some room for error in each shot.
pub fn has_sure_way(pool: Pool, stands: [Stand]) -> Bool {
  first_step(:sure, stands, pool) is not none
}

// A search that succeeds has been through all that the next hint's search will, so that one can't
// give up.
fn first_step(way: Way, stands: [Stand], pool: Pool) -> Opening? {
  var search = Search { way, stands }
  search.first_step(pool) catch GaveUp(_) { none }
}

type Search {
  way: Way,
  stands: [Stand],
  can_be_cleared: Map<(List<Perch>, List<Rival>), Bool> = Map(),
}

fn Search.first_step(edit self, pool: Pool) -> Opening? fails GaveUp {
  for choice in choices_in(pool, @stands) {
    perch = choice.opening.perch
    leads_on = match @way {
      :sure => choice.wins.size >= sure_leeway
        and choice.wins.all(drop => @can_clear(after(drop, perch, pool)))
      :narrow => choice.wins.any(drop => @can_clear(after(drop, perch, pool)))
    }

    if leads_on { return choice.opening }
  }

  none
}

fn Search.can_clear(edit self, pool: Pool) -> Bool fails GaveUp {
  if pool.perches.is_empty() { return true }
  arrangement = (copy pool.perches, copy pool.rivals)
  if @can_be_cleared.get(arrangement) is some(known) { return known }

  answer = @first_step(pool) is not none
  @can_be_cleared[arrangement] = answer
  if @can_be_cleared.size > most_arrangements { fail GaveUp {} }
  answer
}

fn after(drop: Drop, eaten: Perch, pool: Pool) -> Pool {
  var next = Pool { ..pool, perches: pool.perches.filter(it => it != eaten) }
  next.react_to(drop.splash)
  next
}

data Choice { opening: Opening, wins: List<Drop> }

// The most forgiving come first.
fn choices_in(pool: Pool, stands: [Stand]) -> List<Choice> {
  var choices = List<Choice>()
  for stand in stands {
    if not pool.perches.has(stand.perch) { continue }
    wins = stand.wins_in(pool)
    middle = wins.get(wins.size / 2) else continue
    aim = Aim { position: stand.position, angle: middle.angle, strength: stand.strength }
    choices.push(Choice { opening: Opening { perch: stand.perch, aim, leeway: wins.size }, wins })
  }

  choices.sorted_by(choice => (-choice.opening.leeway, choice.opening.aim.strength))
}
