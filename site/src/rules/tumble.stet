// How an insect falls once it has lost its grip.
import ./insect { Insect, Perch }
import ./jet { gravity }
import ./vector { Vector, at }
import ./wood { Wood, bank, trunk_radius }

const step_seconds = 1.0 / 120.0
const least_speed = 90.0
const bounciness = 0.7
const trunk_face: F64 = bank - trunk_radius
const most_steps = 6 * 120

// An insect catches hold of bark that slopes by less than 60°, and this is that angle's cosine.
const steepest_foothold = 0.5
const scrambling_speed = 400.0

// A hop is too short to reach another bough, so no insect can go back and forth between two.
const hopping_speed = 150.0

// Where the insect is at each step, and the steps at which it has hold of a bough.
pub type Tumble { pub readonly path: List<Vector>, on_bough: List<Int> }
  claim @path.size >= 2
  // It ends as soon as it's on the surface, and it stays between the trunks.
  claim @path[@path.size - 1].y == 0.0
  claim every i in 1..@path.size - 1 { @path[i].y > 0.0 }
  claim every i in 1..@path.size { @path[i].x.abs() < 650.0 }
  // It takes no more than six seconds.
  claim @path.size - 1 <= 6 * 120

pub fn Tumble.splash(self) -> Vector {
  claim @path.last() == result

  @path[@path.size - 1]
}

pub fn Tumble.seconds(self) -> F64 { F64(@path.size - 1) * step_seconds }

pub fn Tumble.place_at(self, seconds: F64) -> Vector {
  steps = (seconds / step_seconds).clamp(0.0, F64(@path.size - 1))
  before = steps.floor().to_int_clamped(0, @path.size - 2)
  @path[before].toward(@path[before + 1], steps - F64(before))
}

// The way that the insect is going, if it's scrambling along a bough.
pub fn Tumble.scrambling_at(self, seconds: F64) -> Vector? {
  step = (seconds / step_seconds).floor().to_int_clamped(0, @path.size - 2)
  if @on_bough.has(step) { @path[step + 1] - @path[step] } else { none }
}

// The insect sets off the way that the jet was going, and faster the more push there was to spare.
pub fn Tumble.new(perch: Perch, direction: Vector, spare_push: Int, boughs: [Wood]) -> Tumble {
  require -650 < perch.x < 650, perch.y > 0
  claim identical(result.path[0], at(F64(perch.x), F64(perch.y)))
  claim stays_out_of(boughs, result, perch)
  claim terminates

  speed = least_speed + F64(spare_push) * perch.insect.kick
  var body = Body { insect: perch.insect, place: perch.place(), velocity: direction * speed }
  var path: List<Vector> = [body.place], on_bough = List<Int>()
  loop {
    invariant if is_clear_of(boughs, perch.place(), perch.insect) {
      is_clear_of(boughs, body.place, perch.insect)
        and every place in path { is_clear_of(boughs, place, perch.insect) }
    }

    // Wood is solid, so a pool mustn't have boughs that make a cup, or a free end that's walled in.
    if path.size > most_steps { panic("these boughs trap an insect") }
    body.step(boughs)
    if body.foothold is not none { on_bough.push(path.size) }
    path.push(body.place)
    if body.place.y == 0.0 { return Tumble { path, on_bough } }
  }
}

// Unless its leaf is in a bough, the insect's body is clear of them all at every step.
pub spec fn stays_out_of(boughs: [Wood], tumble: Tumble, perch: Perch) -> Bool {
  if is_clear_of(boughs, perch.place(), perch.insect) {
    every place in tumble.path { is_clear_of(boughs, place, perch.insect) }
  }
}

spec fn is_clear_of(boughs: [Wood], place: Vector, insect: Insect) -> Bool {
  every bough in boughs { not bough.touches(place, insect.radius / 2.0) }
}

spec fn is_in_pool(place: Vector) -> Bool { place.x.abs() < 650.0 and place.y >= 0.0 }

// `foothold` is the bough that it's scrambling along.
type Body { insect: Insect, place: Vector, velocity: Vector, foothold: Wood? = none }

fn Body.step(edit self, boughs: [Wood]) {
  proved require is_in_pool(@place)
  claim is_in_pool(@place) and @insect == old @insect
  claim if is_clear_of(boughs, old @place, @insect) { is_clear_of(boughs, @place, @insect) }

  start = copy self
  if start.foothold is some(bough) { @scramble_along(bough) } else { @fall() }
  for bough in boughs {
    invariant is_in_pool(@place) and @insect == start.insect

    @meet(bough)
  }

  // In a corner, the way out of one piece of wood may lead into another. It then stays where it was
  // for this step.
  if @is_in(boughs) and not start.is_in(boughs) { @place = start.place }
}

fn Body.fall(edit self) {
  @velocity -= (at(0.0, gravity) + @velocity * @insect.drag) * step_seconds
  @move_to(@place + @velocity * step_seconds)
}

// It runs along the top to the free end, uphill or down, and hops off the side of the tip.
fn Body.scramble_along(edit self, bough: Wood) {
  outward = bough.outward(@place)
  if outward.y > 0.0 {
    forward = at(outward.y, -outward.x) * (if bough.to.x < bough.from.x { -1.0 } else { 1.0 })
    @move_onto(bough, @place + forward * (scrambling_speed * step_seconds))
  } else {
    @foothold = none
    @velocity = outward * hopping_speed
  }
}

// It catches hold of the top of a bough, and bounces off the rest.
fn Body.meet(edit self, bough: Wood) {
  if not bough.touches(@place, @margin()) { return }

  outward = bough.outward(@place)
  if outward.y > steepest_foothold {
    @foothold = bough
  } else {
    @velocity -= outward * (min(@velocity.dot(outward), 0.0) * (1.0 + bounciness))
  }

  @move_onto(bough, @place)
}

// Its body ends up half a millimeter off the bark, so that rounding can't leave it touching.
fn Body.move_onto(edit self, bough: Wood, near: Vector) {
  @move_to(bough.core_near(near) + bough.outward(near) * (bough.radius + @margin() + 0.5))
}

// The surface and the trunks stop it short.
fn Body.move_to(edit self, place: Vector) {
  @place = at(place.x, if place.y > 0.0 { place.y } else { 0.0 })
  @bounce_off_trunks()
}

fn Body.is_in(self, boughs: [Wood]) -> Bool {
  boughs.any(bough => bough.touches(@place, @margin()))
}

// Its legs and wings fold, so it only bounces when its body meets the wood.
fn Body.margin(self) -> F64 { @insect.radius / 2.0 }

// The trunks are taller than any insect flies, so they're two walls.
fn Body.bounce_off_trunks(edit self) {
  claim @place.x.abs() < 650.0

  furthest = trunk_face - @margin()
  if @place.x.abs() <= furthest { return }

  side = if @place.x < 0.0 { -1.0 } else { 1.0 }
  @place.x = side * furthest
  if @velocity.x * side > 0.0 { @velocity.x *= -bounciness }
}
