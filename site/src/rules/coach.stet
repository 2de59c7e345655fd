// Finds shots that would feed you, by trying them.
import ./insect { Perch }
import ./jet { Aim, Angle, Position, Strength, furthest_position }
import ./pool { Pool }
import ./shot { Shot }
import ./vector { at }

// A place and a strength from which `leeway` angles win an insect. `aim` has one of them.
pub data Opening { perch: Perch, aim: Aim, leeway: Int }

// The most forgiving way to win the first insect that can be won.
pub fn best_opening(pool: Pool, perched: [Perch]) -> Opening? {
  for perch in perched {
    if best_opening_at(perch, pool, perched) is some(opening) { return opening }
  }

  none
}

pub fn best_opening_at(perch: Perch, pool: Pool, perched: [Perch]) -> Opening? {
  var found = List<Opening>()
  for position in -furthest_position..=furthest_position by 6 {
    for strength in 20..=100 by 10 {
      if opening_from(position, strength, perch, pool, perched) is some(it) { found.push(it) }
    }
  }

  most_forgiving(found)
}

pub fn most_forgiving(openings: [Opening]) -> Opening? {
  openings.max_by(opening => (opening.leeway, -opening.aim.strength))
}

// Whether the best opening has so much leeway. It's quicker than finding that one.
pub fn has_leeway(least: Int, perch: Perch, pool: Pool, perched: [Perch]) -> Bool {
  any strength in 20..=100 by 10 {
    any position in -furthest_position..=furthest_position by 6 {
      opening_from(position, strength, perch, pool, perched) is some(it) and it.leeway >= least
    }
  }
}

fn opening_from(
  position: Position,
  strength: Strength,
  perch: Perch,
  pool: Pool,
  perched: [Perch],
) -> Opening? {
  var aims = List<Aim>()
  middle = direct_angle(Aim { position, strength }, perch)
  for degrees in middle - 4..=middle + 4 {
    angle = Angle.of(degrees) else continue
    aims.push(Aim { position, angle, strength })
  }

  opening_among(aims, perch, pool, perched)
}

// The aims are from one place and strength, in the order of their angles.
pub fn opening_among(aims: [Aim], perch: Perch, pool: Pool, perched: [Perch]) -> Opening? {
  wins = aims.filter(aim => feeds_you(Shot(aim, pool, perched), perch))
  Opening { perch, aim: try wins.get(wins.size / 2), leeway: wins.size }
}

fn feeds_you(shot: Shot, perch: Perch) -> Bool {
  shot.outcome is :fell(fall) and fall.perch == perch and fall.eater.fish == :you
}

// Roughly the angle that hits, which is above the insect by as far as the jet drops on its way.
pub fn direct_angle(aim: Aim, perch: Perch) -> Int {
  seconds = at(aim.eye().x, 0.0).distance_to(perch.place()) / aim.speed()
  target = perch.place() + at(0.0, jet.gravity * seconds * seconds / 2.0)
  (target - aim.eye()).lean().round().to_int_clamped(-90, 90)
}
