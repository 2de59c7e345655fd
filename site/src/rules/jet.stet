// The jet of water, from the fish's lips to the first thing that it meets.
import ./insect { Perch }
import ./optics
import ./vector { Vector, at, leaning }
import ./wood { Wood, trunks }

// Everything happens in slow motion, so that there's time to watch it.
pub const gravity = 700.0

pub const furthest_position = 48
pub const widest_angle = 65
pub const least_strength = 10

// Centimeters to the right of the pool's middle.
pub type Position = Int where -furthest_position <= it <= furthest_position

// Degrees to the right of straight up.
pub type Angle = Int where -widest_angle <= it <= widest_angle

// A percentage.
pub type Strength = Int where least_strength <= it <= 100

pub data Aim { position: Position = 0, angle: Angle = 0, strength: Strength = 50 }

// Each setting is changed by so much, but stops at its limit.
pub fn Aim.nudged(self, position: Int, angle: Int, strength: Int) -> Aim {
  Aim {
    position: (@position + position).clamp(-furthest_position, furthest_position),
    angle: (@angle + angle).clamp(-widest_angle, widest_angle),
    strength: (@strength + strength).clamp(least_strength, 100),
  }
}

pub fn Aim.eye(self) -> Vector { optics.eye_at(F64(@position) * 10.0) }
pub fn Aim.direction(self) -> Vector { leaning(F64(@angle)) }
pub fn Aim.speed(self) -> F64 { 900.0 + 14.0 * F64(@strength) }

// The fish darts along its line of aim and spits from the surface, so the jet isn't bent as light
// is.
pub fn Aim.muzzle(self) -> Vector {
  at(@eye().x + optics.eye_depth * F64(@angle).to_radians().tan(), 0.0)
}

// Where the head of the jet is after so long, if nothing has stopped it.
pub fn Aim.jet_at(self, seconds: F64) -> Vector {
  @muzzle() + @direction() * (@speed() * seconds) - at(0.0, gravity * seconds * seconds / 2.0)
}

pub fn Aim.jet_velocity(self, seconds: F64) -> Vector {
  @direction() * @speed() - at(0.0, gravity * seconds)
}

// The jet's push in millinewtons. It breaks up as it goes, and has half of its push left after a
// meter.
pub fn Aim.push_after(self, millimeters: F64) -> Int {
  (2.0 * F64(@strength) * 1000.0 / (1000.0 + millimeters)).round().to_int_clamped(0, 200)
}

// A jet that meets nothing falls back into the water, or is lost in the treetops.
pub type Ending = nothing | wood | insect(index: Int, push: Int)
pub data Flight { seconds: F64, ending: Ending }

const jet_radius = 5.0
const treetops = 800.0

// The fastest jet goes under 8 mm in a step, so it can't pass through anything unnoticed.
const step_seconds = 1.0 / 300.0

pub fn fly(aim: Aim, boughs: [Wood], perches: [Perch]) -> Flight {
  claim if result.ending is :insect(index, _) { 0 <= index < perches.size }

  var head = aim.muzzle(), traveled = 0.0, seconds = 0.0
  while 0.0 <= head.y <= treetops {
    seconds += step_seconds
    next = aim.jet_at(seconds)
    traveled += head.distance_to(next)
    head = next
    if is_in_wood(head, boughs) or is_in_wood(head, trunks) {
      return Flight { seconds, ending: :wood }
    }

    if perches.find_where(perch => is_struck(perch, head)) is some(index) {
      return Flight { seconds, ending: :insect(index, aim.push_after(traveled)) }
    }
  }

  Flight { seconds, ending: :nothing }
}

fn is_in_wood(head: Vector, woods: [Wood]) -> Bool { woods.any(wood => wood.touches(head, 0.0)) }

fn is_struck(perch: Perch, head: Vector) -> Bool {
  perch.place().distance_to(head) < perch.insect.radius + jet_radius
}
