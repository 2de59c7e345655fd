// Where an insect is from an aim, and which one a shot was meant for. The reports and the painting
// share this, so that they tell of the same insect.
import ./insect { Perch }
import ./jet { Aim }
import ./optics
import ./shot { Shot }
import ./vector { Vector }

pub fn seeming_angle(aim: Aim, perch: Perch) -> Int {
  whole_degrees(optics.apparent(aim.eye().x, perch.place()) - aim.eye())
}

// Nothing that's shown or read aloud while you aim may give this away.
pub fn true_angle(aim: Aim, perch: Perch) -> Int { whole_degrees(perch.place() - aim.eye()) }

fn whole_degrees(direction: Vector) -> Int { direction.lean().round().to_int_clamped(-180, 180) }

// The insect that was struck, or else the one that was most likely meant.
pub fn target(shot: Shot) -> Perch {
  match shot.outcome {
    :fell(fall) => fall.perch
    :held(perch, _) => perch
    :missed | :blocked => shot.perched.min_by(perch => wideness(shot.aim, perch))
      else panic("a shot is only taken while there are insects")
  }
}

// How far the jet's line is from an insect. Pointing at its image counts for something too, since
// that's how a beginner misses.
fn wideness(aim: Aim, perch: Perch) -> F64 {
  aim.jet_at(nearest_seconds(aim, perch)).distance_to(perch.place())
    + 5.0 * F64((seeming_angle(aim, perch) - aim.angle).abs())
}

// When the jet would have been nearest to an insect, had nothing stopped it. A weak jet's way back
// down doesn't count, since that's not what anyone was aiming with.
pub fn nearest_seconds(aim: Aim, perch: Perch) -> F64 {
  var seconds = 0.0
  while aim.jet_velocity(seconds).dot(perch.place() - aim.jet_at(seconds)) > 0.0 {
    seconds += 0.002
  }

  seconds
}
