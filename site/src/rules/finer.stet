// The search that a hint makes before it gives up. It goes by every centimeter, degree and percent.
import ./coach { Opening }
import ./insect { Perch }
import ./jet { Aim, furthest_position, least_strength, widest_angle }
import ./pool { Pool }

// `none_found` means that some shots weren't tried.
pub type Finding = found(Opening) | no_way | none_found

// A place and a strength to try at an insect.
data Prospect { perch: Perch, from: Aim }

// So that nobody is kept waiting, several insects share so many prospects, evenly spread.
const most_prospects = 6000

// The most forgiving opening that's found. A last insect gets every shot.
pub fn search(pool: Pool, perched: [Perch]) -> Finding {
  prospects = perched.flat_map(prospects_of)
  tried = if perched.size == 1 { prospects.size } else { min(prospects.size, most_prospects) }
  var found = List<Opening>()
  for i in 0..tried {
    Prospect { perch, from } = prospects[i * prospects.size / tried]
    if coach.opening_among(near_aims(from, perch), perch, pool, perched) is some(opening) {
      found.push(opening)
    }
  }

  if coach.most_forgiving(found) is some(opening) { return :found(opening) }
  if tried == prospects.size { :no_way } else { :none_found }
}

// It leaves out the jets that would be too weak even if they rose straight to the insect.
fn prospects_of(perch: Perch) -> List<Prospect> {
  shortest_way = F64(perch.y) - jet.reach(perch)
  var prospects = List<Prospect>()
  for position in -furthest_position..=furthest_position {
    for strength in least_strength..=100 {
      from = Aim { position, strength }
      if from.push_after(shortest_way) > perch.grip(position) {
        prospects.push(Prospect { perch, from })
      }
    }
  }

  prospects
}

fn near_aims(from: Aim, perch: Perch) -> List<Aim> {
  var aims = List<Aim>()
  for angle in -widest_angle..=widest_angle {
    aim = Aim { ..from, angle }
    if aim.comes_near(perch) { aims.push(aim) }
  }

  aims
}
