// How an insect falls once it has lost its grip.
import ./insect { Insect, Perch }
import ./jet { gravity }
import ./vector { Vector, at }
import ./wood { Wood, trunks }

const step_seconds = 1.0 / 120.0
const least_speed = 90.0
const bounciness = 0.7

// An insect that's still in the air after this long slips off whatever bough it's on, so that each
// one reaches the water.
const longest_bouncing = 4.0

// Where the insect is at each step. The last place is on the surface.
pub type Tumble { pub readonly path: List<Vector> }
  claim @path.size >= 2

pub fn Tumble.splash(self) -> Vector { @path[@path.size - 1] }
pub fn Tumble.seconds(self) -> F64 { F64(@path.size - 1) * step_seconds }

pub fn Tumble.place_at(self, seconds: F64) -> Vector {
  steps = (seconds / step_seconds).clamp(0.0, F64(@path.size - 1))
  before = steps.floor().to_int_clamped(0, @path.size - 2)
  @path[before].toward(@path[before + 1], steps - F64(before))
}

// The insect sets off the way that the jet was going, and faster the more push there was to spare.
pub fn Tumble.new(perch: Perch, direction: Vector, spare_push: Int, boughs: [Wood]) -> Tumble {
  speed = least_speed + F64(spare_push) * perch.insect.kick
  var body = Body { insect: perch.insect, place: perch.place(), velocity: direction * speed }
  var path: List<Vector> = [body.place]
  loop {
    body.fall()
    for trunk in trunks { body.bounce_off(trunk) }
    if F64(path.size) * step_seconds < longest_bouncing {
      for bough in boughs { body.bounce_off(bough) }
    }

    if body.place.y <= 0.0 { break }
    path.push(body.place)
  }

  path.push(at(body.place.x, 0.0))
  Tumble { path }
}

type Body { insect: Insect, place: Vector, velocity: Vector }

fn Body.fall(edit self) {
  @velocity -= (at(0.0, gravity) + @velocity * @insect.drag) * step_seconds
  @place += @velocity * step_seconds
}

fn Body.bounce_off(edit self, wood: Wood) {
  // Its legs and wings fold, so it only bounces when its body meets the wood.
  margin = @insect.radius / 2.0
  if not wood.touches(@place, margin) { return }

  core = wood.core_near(@place)
  outward = (@place - core).direction()
  @place = core + outward * (wood.radius + margin)
  @velocity -= outward * (min(@velocity.dot(outward), 0.0) * (1.0 + bounciness))
}
