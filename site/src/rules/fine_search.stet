// The search that a hint makes before it gives up. It goes by every centimeter, degree and percent,
// and doesn't look ahead.
import ./hints { Hint }
import ./insect { Perch }
import ./jet { Angle, furthest_position, least_strength, widest_angle }
import ./pool { Pool }
import ./stand { Opening, Stand }

// So that nobody is kept waiting, several insects share so many stands, evenly spread. A last
// insect gets all of its own.
const most_stands = 6000

pub fn hint(pool: Pool, perched: [Perch]) -> Hint {
  stands = perched.flat_map(stands_at)
  tried = if perched.size == 1 { stands.size } else { min(stands.size, most_stands) }
  var found = List<Opening>()
  for i in 0..tried {
    stand = stands[i * stands.size / tried]
    if stand.opening_among(angles_to_try(stand), pool, perched) is some(it) { found.push(it) }
  }

  best = found.min_by(opening => opening.rank()) else {
    return if tried == stands.size { :no_way } else { :none_found }
  }

  // Where rivals creep, this meal may cost you the others.
  if pool.rivals_creep and perched.size > 1 { :lone(best) } else { :first(best) }
}

// It leaves out the jets that would be too weak even if they rose straight to the insect.
fn stands_at(perch: Perch) -> List<Stand> {
  shortest_way = F64(perch.y) - jet.reach(perch)
  var stands = List<Stand>()
  for position in -furthest_position..=furthest_position {
    for strength in least_strength..=100 {
      stand = Stand { perch, position, strength }
      if stand.aim(0).push_after(shortest_way) > perch.grip(position) { stands.push(stand) }
    }
  }

  stands
}

// Every angle whose jet could strike the insect, even a lob that does so on its way down. This is
// the only search that says there's no way, so it can't pass over any.
fn angles_to_try(stand: Stand) -> List<Angle> {
  var angles = List<Angle>()
  for angle in -widest_angle..=widest_angle {
    if stand.aim(angle).comes_near(stand.perch) { angles.push(angle) }
  }

  angles
}
