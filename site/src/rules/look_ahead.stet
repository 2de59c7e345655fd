// The search for a way to win every insect where rivals creep, so that one meal can cost you the
// next. It gives the hints there, and tells whether a wary pool is fair.
import ./hints { Hint }
import ./insect { Perch }
import ./jet { Angle, Position }
import ./pool { Pool, Rival }
import ./race { Across }
import ./shot { Shot }
import ./stand { Opening, Stand, coarse_stands, is_on_grid }

// A hint leaves the angle to you, and each angle draws the rivals to another splash. So on a `sure`
// way, three or more angles win each insect, and whichever you take leaves a sure way to the rest.
// On a `narrow` way, it's enough that one does.
type Way = sure | narrow

const sure_leeway = 3

// So that nobody is kept waiting, a search gives up after so many arrangements of insects and
// rivals.
const most_arrangements = 2000

type GaveUp {}

pub fn hint(pool: Pool, perched: [Perch], spits_left: Int) -> Hint? {
  sweeps = sweeps_in(pool, perched)
  if spits_left >= perched.size {
    for way in Way.all {
      if first_step(way, sweeps, pool, perched) is some(opening) { return :first(opening) }
    }
  }

  :lone((try choices_in(sweeps, pool, perched).first()).opening)
}

// Whether following the hints wins all of a pool's insects, with some room for error in each shot.
pub fn has_sure_way(sweeps: [Sweep], pool: Pool) -> Bool {
  first_step(:sure, sweeps, pool, pool.perches) is not none
}

// A search that succeeds has been through all that the next hint's search will, so that one can't
// give up.
fn first_step(way: Way, sweeps: [Sweep], pool: Pool, perched: [Perch]) -> Opening? {
  var search = Search { way, sweeps }
  search.first_step(pool, perched) catch GaveUp(_) { none }
}

type Search {
  way: Way,
  sweeps: [Sweep],
  can_be_cleared: Map<(List<Perch>, List<Rival>), Bool> = Map(),
}

fn Search.first_step(edit self, pool: Pool, perched: [Perch]) -> Opening? fails GaveUp {
  for choice in choices_in(@sweeps, pool, perched) {
    rest = perched.filter(it => it != choice.opening.stand.perch)
    leads_on = match @way {
      :sure => choice.wins.size >= sure_leeway
        and choice.wins.all(drop => @can_clear(after(drop, pool), rest))
      :narrow => choice.wins.any(drop => @can_clear(after(drop, pool), rest))
    }

    if leads_on { return choice.opening }
  }

  none
}

fn Search.can_clear(edit self, pool: Pool, perched: [Perch]) -> Bool fails GaveUp {
  if perched.is_empty() { return true }
  arrangement: (List<Perch>, List<Rival>) = (copy perched, copy pool.rivals)
  if @can_be_cleared.get(arrangement) is some(known) { return known }

  answer = @first_step(pool, perched) is not none
  @can_be_cleared[arrangement] = answer
  if @can_be_cleared.size > most_arrangements { fail GaveUp {} }
  answer
}

fn after(drop: Drop, pool: Pool) -> Pool {
  var next = copy pool
  next.react_to(drop.splash)
  next
}

data Choice { opening: Opening, wins: List<Drop> }

// The best come first.
fn choices_in(sweeps: [Sweep], pool: Pool, perched: [Perch]) -> List<Choice> {
  var choices = List<Choice>()
  for sweep in sweeps {
    if not perched.has(sweep.stand.perch) { continue }
    wins = sweep.wins_in(pool, perched)
    opening = Opening.of(sweep.stand, wins.map(drop => drop.angle)) else continue
    choices.push(Choice { opening, wins })
  }

  choices.sorted_by(choice => choice.opening.rank())
}

// An angle that fells an insect, and where it then lands. `screens` are the other insects that
// would take the jet first.
pub data Drop { angle: Angle, splash: Across, screens: List<Perch> }

// A stand's drops, from left to right. They don't depend on the rivals, so they're worked out once
// for a whole look ahead.
pub data Sweep { stand: Stand, drops: List<Drop> }

// The drops that feed you, with the rivals where they are and those insects on their leaves.
fn Sweep.wins_in(self, pool: Pool, perched: [Perch]) -> List<Drop> {
  swimmers = pool.swimmers(@stand.position)
  @drops.filter(drop => {
    not drop.screens.any(it => perched.has(it)) and race.winner(swimmers, drop.splash).fish == :you
  })
}

pub fn sweeps_in(pool: Pool, perched: [Perch]) -> List<Sweep> {
  var sweeps = List<Sweep>()
  for perch in perched {
    for stand in coarse_stands(perch, position => is_worth_trying(position, perch)) {
      drops = angles_to_try(stand).filter_map(angle => drop_from(stand, angle, pool, perched))
      if not drops.is_empty() { sweeps.push(Sweep { stand, drops }) }
    }
  }

  sweeps
}

// That's the coarse grid outside a wary insect's brace, and as near to that insect as you can come.
fn is_worth_trying(position: Position, perch: Perch) -> Bool {
  neighbors = [position - 1, position + 1].filter_map(it => Position.of(it))
  perch.stance(position) != :braced
    and (is_on_grid(position) or neighbors.any(it => perch.stance(it) == :braced))
}

// The angles that would fell the insect if nothing were in the way, going outward from the direct
// one until the jet misses. A sure way has to hold at whichever of them you take, so a fixed few
// won't do. Trying every angle would add only lobs, and take much longer.
fn angles_to_try(stand: Stand) -> List<Angle> {
  var angles = List<Angle>()
  middle = stand.direct_angle()
  for (first, step) in [(middle, -1), (middle + 1, 1)] {
    var degrees = first
    while Angle.of(degrees) is some(angle) {
      :insect(_, push) = jet.fly(stand.aim(angle), [], [stand.perch]).ending else break
      if push > stand.perch.grip(stand.position) { angles.push(angle) }
      degrees += step
    }
  }

  angles.sorted()
}

fn drop_from(stand: Stand, angle: Angle, pool: Pool, perched: [Perch]) -> Drop? {
  var screens = List<Perch>()
  loop {
    match Shot(stand.aim(angle), pool, perched.filter(it => not screens.has(it))).outcome {
      :fell(fall) if fall.perch == stand.perch => return Drop {
        angle,
        splash: fall.splash,
        screens,
      }
      :fell(fall) => screens.push(fall.perch)
      :held(other, _) if other != stand.perch => screens.push(other)
      else => return none
    }
  }
}
