// The search for one meal, on the coarse grid. It gives the hints where rivals stay put, and tells
// whether a wild pool is fair.
import ./insect { Perch }
import ./jet { Angle }
import ./pool { Pool }
import ./stand { Opening, Stand, coarse_stands, is_on_grid }

// The best opening at the first insect that can be won.
pub fn best_opening(pool: Pool, perched: [Perch]) -> Opening? {
  for perch in perched {
    if best_opening_at(perch, pool, perched) is some(opening) { return opening }
  }

  none
}

pub fn best_opening_at(perch: Perch, pool: Pool, perched: [Perch]) -> Opening? {
  coarse_stands(perch, is_on_grid)
    .filter_map(stand => stand.opening_among(angles_to_try(stand), pool, perched))
    .min_by(opening => opening.rank())
}

// Whether the best opening has so much leeway. It's quicker than finding that one.
pub fn has_leeway(least: Int, perch: Perch, pool: Pool, perched: [Perch]) -> Bool {
  coarse_stands(perch, is_on_grid).any(stand => {
    stand.opening_among(angles_to_try(stand), pool, perched) is some(it) and it.leeway >= least
  })
}

// Just the nine angles about the direct one, since growing a wild pool searches again and again,
// and one good shot is enough. So this search never counts a leeway of more than nine.
fn angles_to_try(stand: Stand) -> List<Angle> {
  var angles = List<Angle>()
  middle = stand.direct_angle()
  for degrees in middle - 4..=middle + 4 {
    if Angle.of(degrees) is some(angle) { angles.push(angle) }
  }

  angles
}
