// The one way from a true place to the place where it's drawn.
import ../rules/optics
import ../rules/vector { Vector, at }

// The part of the world that the canvas shows.
pub const left = -700.0
pub const width = 1400.0
pub const top = 780.0
pub const height = 1050.0
pub const bottom: F64 = top - height

// The distortion is 1 in the fish's view and 0 in the true scene, and in between as one unfolds
// into the other.
pub data Lens { eye_x: F64, distortion: F64 }

// It's for things in the air. Where one dips into the water, that part is seen at the surface, or
// its outline would jump from its image to its true place.
pub fn Lens.see(self, point: Vector) -> Vector {
  claim if @distortion == 0.0 { identical(result, point) }
  claim if @distortion == 1.0 {
    identical(result, optics.apparent(@eye_x, if point.y < 0.0 { at(point.x, 0.0) } else { point }))
  }

  // In the fish's view nothing comes out of the lens but in the fan, so a line through such points
  // can't stray across the mirror.
  claim if @distortion == 1.0 { optics.is_in_fan(@eye_x, result) }

  if @distortion == 0.0 { return point }
  image = optics.apparent(@eye_x, if point.y < 0.0 { at(point.x, 0.0) } else { point })
  if @distortion == 1.0 { image } else { point.toward(image, @distortion) }
}

// Whether each of these points has come out of a lens.
pub spec fn are_seen(points: [Vector]) -> Bool {
  every point in points { is_seen(point) }
}

pub spec fn is_seen(point: Vector) -> Bool {
  any Lens.see returned image { identical(image, point) }
}

// A straight line looks curved, so it's seen at many points along its length.
pub fn Lens.see_line(self, from: Vector, to: Vector) -> List<Vector> {
  pieces = (from.distance_to(to) / 25.0).ceil().to_int_clamped(1, 200)
  List.filled_by(pieces + 1, i => @see(from.toward(to, F64(i) / F64(pieces))))
}

// The place in the world at so many pixels across and down a canvas that's `canvas_width` wide.
pub fn world_point(x: F64, y: F64, canvas_width: F64) -> Vector {
  at(left + x * width / canvas_width, top - y * width / canvas_width)
}
