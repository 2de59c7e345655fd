// The law of refraction, which says where a fish sees whatever is above the water.
import ./vector { Vector, at }

pub const water_index = 4.0 / 3.0
pub const eye_depth = 90.0

// All the light from the air reaches the eye through a patch of the surface that's called Snell's
// window. This is its radius in microns, rounded up.
const window_microns = 102_051

// The sine of the angle between the vertical and a ray that goes so far across and so far up.
fn sine(across: F64, up: F64) -> F64 { across / (across * across + up * up).sqrt() }

// Snell's law says that sin(air) = index × sin(water). This is how far a ray is from keeping it,
// if it goes through the surface so many microns out from the eye.
spec fn snell_error(microns: Int, across: F64, height: F64) -> F64 {
  out = F64(microns) / 1000.0
  in_water = out / (out * out + eye_depth * eye_depth).sqrt()
  in_air = (across - out) / ((across - out) * (across - out) + height * height).sqrt()
  4.0 / 3.0 * in_water - in_air
}

// How many microns out from the eye the light from a point goes through the surface. There's no
// handy formula for that, so this halves the window until it has the place.
fn crossing_microns(across: F64, height: F64) -> Int {
  require 0.0 <= across <= 1e5, 0.001 <= height <= 1e5
  claim 0 <= result < window_microns
  claim snell_error(result, across, height) <= 0.0 <= snell_error(result + 1, across, height)

  var near = 0, far = window_microns
  while far - near > 1 {
    invariant 0 <= near < far <= window_microns
    invariant snell_error(near, across, height) <= 0.0 <= snell_error(far, across, height)

    middle = (near + far) / 2
    out = F64(middle) / 1000.0
    error = water_index * sine(out, eye_depth) - sine(across - out, height)
    if error <= 0.0 { near = middle } else { far = middle }
  }

  near
}

pub fn eye_at(x: F64) -> Vector { at(x, -eye_depth) }

// Where the light from a point in the air goes through the surface, on its way to the eye.
pub fn crossing(eye_x: F64, point: Vector) -> Vector {
  require eye_x.abs() <= 1e4, point.x.abs() <= 1e4, point.y <= 1e4
  spec microns = crossing_microns((point.x - eye_x).abs(), max(point.y, 0.001))
  spec toward_point = if point.x < eye_x { eye_x - result.x } else { result.x - eye_x }
  claim result.y == 0.0 and (toward_point - F64(microns) / 1000.0).abs() <= 1e-9

  out = F64(crossing_microns((point.x - eye_x).abs(), max(point.y, 0.001))) / 1000.0
  at(if point.x < eye_x { eye_x - out } else { eye_x + out }, 0.0)
}

// Where a point seems to be. The fish can't tell that the light was bent, so it sees the point
// straight on through the crossing, as far away as the light has come.
pub fn apparent(eye_x: F64, point: Vector) -> Vector {
  require eye_x.abs() <= 1e4, point.x.abs() <= 1e4, point.y <= 1e4
  claim if point.y < 0.0 { identical(result, point) }
  claim if point.y >= 0.0 { is_in_line(eye_x, crossing(eye_x, point).x, result) }
  claim if point.y >= 0.0 { is_as_far(crossing(eye_x, point).x, point, result) }
  claim if point.y >= 0.0 { is_in_fan(eye_x, result) }

  if point.y < 0.0 { return point }
  through = crossing(eye_x, point)
  distance = through.distance_to(point)
  prove (distance * distance - squared_gap(through.x, point)).abs() <= 1e-5
  through + stretched(through - eye_at(eye_x), distance)
}

// A look from the eye up to the surface, made so long.
fn stretched(sight: Vector, distance: F64) -> Vector {
  proved require sight.x.abs() <= 103.0, sight.y == eye_depth, 0.0 <= distance <= 3e4
  claim result.x.abs() <= 4e4 and 0.0 <= result.y <= 4e4
  claim (result.x * result.x + result.y * result.y - distance * distance).abs() <= 1e-5

  sight * (distance / sight.length())
}

// Whether a straight look from the eye, through the surface at `through_x`, comes to the image.
spec fn is_in_line(eye_x: F64, through_x: F64, image: Vector) -> Bool {
  image.y >= 0.0
    and (through_x + (through_x - eye_x) * image.y / eye_depth - image.x).abs() <= 0.001
}

// Whether an image is above the surface, and within the critical angle of the vertical. That
// angle's sine is 3/4, so its tangent is just under 1.134.
pub spec fn is_in_fan(eye_x: F64, image: Vector) -> Bool {
  image.y >= 0.0 and (image.x - eye_x).abs() <= 1.134 * (image.y + eye_depth)
}

// Whether the image is as far beyond the surface at `through_x` as the point is. These are squares,
// so the two distances are within a hundredth of a millimeter.
spec fn is_as_far(through_x: F64, point: Vector, image: Vector) -> Bool {
  (squared_gap(through_x, image) - squared_gap(through_x, point)).abs() <= 0.0001
}

spec fn squared_gap(surface_x: F64, point: Vector) -> F64 {
  (point.x - surface_x) * (point.x - surface_x) + point.y * point.y
}
