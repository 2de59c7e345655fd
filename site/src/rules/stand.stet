// What the searches for a hint share. Each tries some angles from each of some stands.
import ./insect { Perch }
import ./jet { Aim, Angle, Position, Strength, furthest_position }
import ./pool { Pool }
import ./shot { Shot }
import ./vector { at }

// An insect, with a place and a strength to spit at it from. It's all of a shot but the angle.
pub data Stand { perch: Perch, position: Position, strength: Strength }

pub fn Stand.aim(self, angle: Angle) -> Aim {
  Aim { position: @position, angle, strength: @strength }
}

// Roughly the angle that hits, which is above the insect by as far as the jet drops on its way.
pub fn Stand.direct_angle(self) -> Int {
  upright = @aim(0)
  seconds = upright.muzzle().distance_to(@perch.place()) / upright.speed()
  target = @perch.place() + at(0.0, jet.gravity * seconds * seconds / 2.0)
  (target - upright.eye()).lean().round().to_int_clamped(-90, 90)
}

// The coarse grid has every 6 cm, and every 10% of strength from 20%.
pub fn is_on_grid(position: Position) -> Bool { position % 6 == 0 }

// The stands at the grid's strengths, from the positions that are wanted. The weakest come first,
// and then the leftmost.
pub fn coarse_stands(perch: Perch, is_wanted: fn(Position) -> Bool) -> List<Stand> {
  var positions = List<Position>(), stands = List<Stand>()
  for position in -furthest_position..=furthest_position {
    if is_wanted(position) { positions.push(position) }
  }

  for strength in 20..=100 by 10 {
    for position in positions { stands.push(Stand { perch, position, strength }) }
  }

  stands
}

// A stand from which `leeway` angles win the insect. `angle` is the middle one of them.
pub data Opening { stand: Stand, angle: Angle, leeway: Int }

// `wins` has the angles that win, from left to right.
pub fn Opening.of(stand: Stand, wins: [Angle]) -> Opening? {
  Opening { stand, angle: try wins.get(wins.size / 2), leeway: wins.size }
}

pub fn Opening.aim(self) -> Aim { @stand.aim(@angle) }

// The lowest rank is the best, which has the most leeway and then the least strength. Every search
// gives a tie to the opening that it found first.
pub fn Opening.rank(self) -> (Int, Int) { (-@leeway, @stand.strength) }

// Takes the shot at each of the angles, which go from left to right.
pub fn Stand.opening_among(self, angles: [Angle], pool: Pool, perched: [Perch]) -> Opening? {
  Opening.of(self, angles.filter(angle => feeds_you(Shot(@aim(angle), pool, perched), @perch)))
}

fn feeds_you(shot: Shot, perch: Perch) -> Bool {
  shot.outcome is :fell(fall) and fall.perch == perch and fall.eater.fish == :you
}
