// The handle at the end of the aiming arrow. Its direction is the angle, and its distance from the
// eye is the strength.
import ./jet { Aim, furthest_position, least_strength, widest_angle }
import ./vector { Vector, at }

const shortest = 150.0
const length_of_a_percent = 6.0

pub fn place(aim: Aim) -> Vector {
  aim.eye() + aim.direction() * (shortest + length_of_a_percent * F64(aim.strength))
}

// The aim whose handle is at `point`, or as near as the limits allow.
pub fn pulled_to(aim: Aim, point: Vector) -> Aim {
  pull = point - aim.eye()
  percent = (pull.length() - shortest) / length_of_a_percent
  Aim {
    ..aim,
    angle: pull.lean().round().to_int_clamped(-widest_angle, widest_angle),
    strength: percent.round().to_int_clamped(least_strength, 100),
  }
}

pub fn swum_to(aim: Aim, x: F64) -> Aim {
  Aim { ..aim, position: (x / 10.0).round().to_int_clamped(-furthest_position, furthest_position) }
}

test "pulling the handle to where it is gives the same aim" (aim: Aim) {
  expect pulled_to(Aim { position: aim.position }, place(aim)) == aim
}

test "a pull beyond the limits stops at them" {
  expect pulled_to(Aim {}, at(-2000.0, -300.0)) == Aim { angle: -65, strength: 100 }
  expect pulled_to(Aim {}, at(0.0, -80.0)) == Aim { angle: 0, strength: 10 }
  expect swum_to(Aim {}, 699.0).position == 48
}
