// How an insect falls once it has lost its grip.
import ./insect { Insect, Perch }
import ./jet { gravity }
import ./vector { Vector, at }
import ./wood { Wood, bank, trunk_radius }

const step_seconds = 1.0 / 120.0
const least_speed = 90.0
const bounciness = 0.7
const trunk_face: F64 = bank - trunk_radius

// An insect that's still in the air after this long slips off whatever bough it's on, so that each
// one reaches the water.
const longest_bouncing = 4.0

// Where the insect is at each step.
pub type Tumble { pub readonly path: List<Vector> }
  claim @path.size >= 2
  // It ends as soon as it's on the surface, and it stays between the trunks.
  claim @path[@path.size - 1].y == 0.0
  claim every i in 1..@path.size - 1 { @path[i].y > 0.0 }
  claim every i in 1..@path.size { @path[i].x.abs() < 650.0 }
  // It takes no more than six seconds.
  claim @path.size - 1 <= 6 * 120

pub fn Tumble.splash(self) -> Vector {
  claim @path.last() == result

  @path[@path.size - 1]
}

pub fn Tumble.seconds(self) -> F64 { F64(@path.size - 1) * step_seconds }

pub fn Tumble.place_at(self, seconds: F64) -> Vector {
  steps = (seconds / step_seconds).clamp(0.0, F64(@path.size - 1))
  before = steps.floor().to_int_clamped(0, @path.size - 2)
  @path[before].toward(@path[before + 1], steps - F64(before))
}

// The insect sets off the way that the jet was going, and faster the more push there was to spare.
pub fn Tumble.new(perch: Perch, direction: Vector, spare_push: Int, boughs: [Wood]) -> Tumble {
  claim identical(result.path[0], at(F64(perch.x), F64(perch.y)))
  claim stays_out_of(boughs, result, perch)
  claim terminates

  speed = least_speed + F64(spare_push) * perch.insect.kick
  var body = Body { insect: perch.insect, place: perch.place(), velocity: direction * speed }
  var path: List<Vector> = [body.place]
  loop {
    body.fall()
    body.bounce_off_trunks()
    if F64(path.size) * step_seconds < longest_bouncing {
      for bough in boughs {
        invariant body.place.x.abs() < 650.0

        body.bounce_off(bough)
      }
    }

    if not (body.place.y > 0.0) { break }
    path.push(body.place)
  }

  path.push(at(body.place.x, 0.0))
  Tumble { path }
}

// Unless its leaf is in a bough, the insect's body is clear of them all at every step.
pub spec fn stays_out_of(boughs: [Wood], tumble: Tumble, perch: Perch) -> Bool {
  if is_clear_of(boughs, perch.place(), perch.insect) {
    every place in tumble.path { is_clear_of(boughs, place, perch.insect) }
  }
}

spec fn is_clear_of(boughs: [Wood], place: Vector, insect: Insect) -> Bool {
  every bough in boughs { not bough.touches(place, insect.radius / 2.0) }
}

type Body { insect: Insect, place: Vector, velocity: Vector }

fn Body.fall(edit self) {
  @velocity -= (at(0.0, gravity) + @velocity * @insect.drag) * step_seconds
  @place += @velocity * step_seconds
}

// Its legs and wings fold, so it only bounces when its body meets the wood.
fn Body.margin(self) -> F64 { @insect.radius / 2.0 }

// The trunks are taller than any insect flies, so they're two walls.
fn Body.bounce_off_trunks(edit self) {
  claim @place.x.abs() < 650.0

  furthest = trunk_face - @margin()
  if @place.x.abs() <= furthest { return }

  side = if @place.x < 0.0 { -1.0 } else { 1.0 }
  @place.x = side * furthest
  if @velocity.x * side > 0.0 { @velocity.x *= -bounciness }
}

fn Body.bounce_off(edit self, wood: Wood) {
  margin = @margin()
  if not wood.touches(@place, margin) { return }

  core = wood.core_near(@place)
  outward = (@place - core).direction()
  @velocity -= outward * (min(@velocity.dot(outward), 0.0) * (1.0 + bounciness))

  // A bough that's close to a trunk mustn't shove the insect into that trunk.
  outside = core + outward * (wood.radius + margin)
  if outside.x.abs() < trunk_face { @place = outside }
}
