// The shots that fell each insect, and where it then lands. That doesn't depend on the rivals, so
// it's worked out once for a whole look ahead.
import ./coach { direct_angle }
import ./insect { Perch }
import ./jet { Aim, Angle, Position, Strength, furthest_position }
import ./pool { Pool }
import ./race { Across }
import ./shot { Shot }

// `screens` are the other insects that would take the jet first.
pub data Drop { angle: Angle, splash: Across, screens: List<Perch> }

// A place and a strength, with every angle at which they can fell an insect.
pub data Stand { perch: Perch, position: Position, strength: Strength, drops: List<Drop> }

pub fn stands_in(pool: Pool) -> List<Stand> {
  var stands = List<Stand>()
  for perch in pool.perches {
    for position in -furthest_position..=furthest_position {
      if not is_worth_trying(position, perch) { continue }
      for strength in 20..=100 by 10 {
        drops = strong_aims(Aim { position, strength }, perch)
          .filter_map(aim => drop_from(aim, perch, pool))
        if not drops.is_empty() { stands.push(Stand { perch, position, strength, drops }) }
      }
    }
  }

  stands
}

// That's every 6 cm, and as near as you can come to a wary insect.
fn is_worth_trying(position: Position, perch: Perch) -> Bool {
  neighbors = [position - 1, position + 1].filter_map(it => Position.of(it))
  perch.stance(position) != :braced
    and (position % 6 == 0 or neighbors.any(it => perch.stance(it) == :braced))
}

// The aims from this place and strength that would fell the insect if nothing were in the way. The
// angles that strike it are all next to each other, so this goes outward until it misses.
fn strong_aims(from: Aim, perch: Perch) -> List<Aim> {
  var aims = List<Aim>()
  middle = direct_angle(from, perch)
  for (first, step) in [(middle, -1), (middle + 1, 1)] {
    var degrees = first
    while Angle.of(degrees) is some(angle) {
      aim = Aim { ..from, angle }
      :insect(_, push) = jet.fly(aim, [], [perch]).ending else break
      if push > perch.grip(aim.position) { aims.push(aim) }
      degrees += step
    }
  }

  aims.sorted_by(aim => aim.angle)
}

fn drop_from(aim: Aim, perch: Perch, pool: Pool) -> Drop? {
  var screens = List<Perch>()
  loop {
    match Shot(aim, pool, pool.perches.filter(it => not screens.has(it))).outcome {
      :fell(fall) if fall.perch == perch => return Drop {
        angle: aim.angle,
        splash: fall.splash,
        screens,
      }
      :fell(fall) => screens.push(fall.perch)
      :held(other, _) if other != perch => screens.push(other)
      else => return none
    }
  }
}

// The drops that feed you, with the pool's insects and rivals where they are.
pub fn Stand.wins_in(self, pool: Pool) -> List<Drop> {
  swimmers = pool.swimmers(@position)
  @drops.filter(drop => {
    not drop.screens.any(it => pool.perches.has(it))
      and race.winner(swimmers, drop.splash).fish == :you
  })
}
