// The jet of water, from the fish's lips to the first thing that it meets.
import ./insect { Perch }
import ./optics
import ./vector { Vector, at, leaning }
import ./wood { Wood, trunks }

// Everything happens in slow motion, so that there's time to watch it.
pub const gravity = 700.0

pub const furthest_position = 48
pub const widest_angle = 65
pub const least_strength = 10

// Centimeters to the right of the pool's middle.
pub type Position = Int where -furthest_position <= it <= furthest_position

// Degrees to the right of straight up.
pub type Angle = Int where -widest_angle <= it <= widest_angle

// A percentage.
pub type Strength = Int where least_strength <= it <= 100

pub data Aim { position: Position = 0, angle: Angle = 0, strength: Strength = 50 }

// Each setting is changed by so much, but stops at its limit.
pub fn Aim.nudged(self, position: Int, angle: Int, strength: Int) -> Aim {
  Aim {
    position: (@position + position).clamp(-furthest_position, furthest_position),
    angle: (@angle + angle).clamp(-widest_angle, widest_angle),
    strength: (@strength + strength).clamp(least_strength, 100),
  }
}

pub fn Aim.eye(self) -> Vector { optics.eye_at(F64(@position) * 10.0) }
pub fn Aim.direction(self) -> Vector { leaning(F64(@angle)) }
pub fn Aim.speed(self) -> F64 { 900.0 + 14.0 * F64(@strength) }

// The fish darts along its line of aim and spits from the surface, so the jet isn't bent as light
// is.
pub fn Aim.muzzle(self) -> Vector {
  at(@eye().x + optics.eye_depth * F64(@angle).to_radians().tan(), 0.0)
}

// Where the head of the jet is after so long, if nothing has stopped it.
pub fn Aim.jet_at(self, seconds: F64) -> Vector {
  along_arc(@muzzle(), @direction(), @speed(), seconds)
}

fn along_arc(muzzle: Vector, direction: Vector, speed: F64, seconds: F64) -> Vector {
  muzzle + direction * (speed * seconds) - at(0.0, gravity * seconds * seconds / 2.0)
}

pub fn Aim.jet_velocity(self, seconds: F64) -> Vector {
  @direction() * @speed() - at(0.0, gravity * seconds)
}

// The jet's push in millinewtons. It breaks up as it goes, and has half of its push left after a
// meter.
pub fn Aim.push_after(self, millimeters: F64) -> Int {
  claim is_push_after(result, @strength, millimeters) and result <= 200

  (2.0 * F64(@strength) * 1000.0 / (1000.0 + millimeters)).round().to_int_clamped(0, 200)
}

// The push starts at 2 mN for each percent of strength, and is rounded to a whole number.
spec fn is_push_after(push: Int, strength: Strength, millimeters: F64) -> Bool {
  if 0.0 <= millimeters <= 1e9 {
    (F64(push) - 2000.0 * F64(strength) / (1000.0 + millimeters)).abs() <= 0.500001
  }
}

// A jet that meets nothing falls back into the water, or is lost in the treetops.
pub type Ending = nothing | wood | insect(index: Int, push: Int)
pub data Flight { steps: Size, ending: Ending }

pub fn Flight.seconds(self) -> F64 { F64(@steps) * step_seconds }

// The height above which a jet is lost, and an insect is out of sight.
pub const treetops = 800.0

const jet_radius = 5.0

// The fastest jet goes under 8 mm in a step, so it can't pass through anything unnoticed.
const step_seconds = 1.0 / 300.0

pub fn fly(aim: Aim, boughs: [Wood], perches: [Perch]) -> Flight {
  claim if result.ending is :insect(index, push) { 0 <= index < perches.size and push <= 200 }
  claim is_flight_of(result, aim, boughs, perches)

  (muzzle, direction) = (aim.muzzle(), aim.direction())
  var head = muzzle, traveled = 0.0, steps = 0
  while 0.0 <= head.y <= treetops {
    invariant steps >= 0 and identical(head, head_at(aim, steps))
    invariant identical(traveled, length_of(aim, steps))
    invariant every step in 1..steps { is_in_air(head_at(aim, step)) }
    invariant every step in 1..=steps { meets_nothing(head_at(aim, step), boughs, perches) }

    steps += 1
    next = along_arc(muzzle, direction, aim.speed(), F64(steps) * step_seconds)
    traveled += head.distance_to(next)
    head = next
    prove identical(head, head_at(aim, steps)) and identical(traveled, length_of(aim, steps))
    if is_in_wood(head, boughs) or is_in_wood(head, trunks) {
      return Flight { steps, ending: :wood }
    }

    if perches.find_where(perch => is_struck(perch, head)) is some(index) {
      return Flight { steps, ending: :insect(index, aim.push_after(traveled)) }
    }
  }

  Flight { steps, ending: :nothing }
}

// This holds for every jet that strikes the insect, and for few others. It's far quicker than
// flying: a jet is never faster than when it sets off, so it can leap the gap that's left.
pub fn Aim.comes_near(self, perch: Perch) -> Bool {
  (muzzle, direction) = (@muzzle(), @direction())
  var head = muzzle, seconds = 0.0
  while head.y >= 0.0 {
    clearance = head.distance_to(perch.place()) - reach(perch)
    if clearance < 1.0 { return true }
    seconds += clearance / @speed()
    head = along_arc(muzzle, direction, @speed(), seconds)
  }

  false
}

fn is_in_wood(head: Vector, woods: [Wood]) -> Bool { woods.any(wood => wood.touches(head, 0.0)) }

fn is_struck(perch: Perch, head: Vector) -> Bool {
  claim result == meets_insect(head, perch)

  perch.place().distance_to(head) < reach(perch)
}

// How near the middle of a jet has to come to an insect's, to strike it.
pub fn reach(perch: Perch) -> F64 { perch.insect.radius + jet_radius }

// The jet goes on until it meets something, and its ending says what that was. An insect gets the
// push that's left after the way that the jet has come.
pub spec fn is_flight_of(flight: Flight, aim: Aim, boughs: [Wood], perches: [Perch]) -> Bool {
  head = head_at(aim, flight.steps)
  flight.steps >= 1
    and every step in 1..flight.steps {
      is_in_air(head_at(aim, step)) and meets_nothing(head_at(aim, step), boughs, perches)
    }
    and match flight.ending {
      :nothing => not is_in_air(head) and meets_nothing(head, boughs, perches)
      :wood => meets_wood(head, boughs)
      :insect(index, push) => perches.get(index) is some(perch)
        and meets_insect(head, perch)
        and not meets_wood(head, boughs)
        and is_push_after(push, aim.strength, length_of(aim, flight.steps))
    }
}

spec fn head_at(aim: Aim, step: Int) -> Vector {
  if step == 0 { aim.muzzle() } else { aim.jet_at(F64(step) * step_seconds) }
}

spec fn length_of(aim: Aim, steps: Int) -> F64 {
  if not (0 < steps <= Int.max_value()) { return 0.0 }
  length_of(aim, steps - 1) + gap(head_at(aim, steps - 1), head_at(aim, steps))
}

spec fn gap(from: Vector, to: Vector) -> F64 {
  (across, up) = (to.x - from.x, to.y - from.y)
  (across * across + up * up).sqrt()
}

spec fn is_in_air(head: Vector) -> Bool { 0.0 <= head.y <= 800.0 }

// The jet is a centimeter wide.
spec fn meets_insect(head: Vector, perch: Perch) -> Bool {
  opaque

  gap(at(F64(perch.x), F64(perch.y)), head) < perch.insect.radius + 5.0
}

spec fn meets_wood(head: Vector, boughs: [Wood]) -> Bool {
  (any bough in boughs { bough.touches(head, 0.0) })
    or (any trunk in trunks { trunk.touches(head, 0.0) })
}

spec fn meets_nothing(head: Vector, boughs: [Wood], perches: [Perch]) -> Bool {
  not meets_wood(head, boughs) and every perch in perches { not meets_insect(head, perch) }
}
