import ./vector { leaning }

type Across = Int where -700 <= it <= 700
type Height = Int where 20 <= it <= 900

test "a point straight overhead is seen where it is" {
  expect apparent(120.0, at(120.0, 400.0)).distance_to(at(120.0, 400.0)) < 0.01
}

test "a ray of 3-4-5 triangles is seen where it was worked out by hand" {
  // The sine is 3/5 in the water and 4/5 in the air, so the light crosses 67.5 mm out and has come
  // 500 mm through the air.
  expect apparent(0.0, at(467.5, 300.0)).distance_to(at(367.5, 400.0)) < 0.01
  expect apparent(100.0, at(-367.5, 300.0)).distance_to(at(-267.5, 400.0)) < 0.01
}

test "the horizon is seen at the critical angle" {
  expect (apparent(0.0, at(5000.0, 0.0)) - eye_at(0.0)).lean().is_near(48.59, 0.01)
}

test "what's under the water is seen where it is" (eye: Across, x: Across, depth: Height) {
  point = at(F64(x), -F64(depth))
  expect apparent(F64(eye), point) == point
}

test "a look at the image, bent by Snell's law, ends at the real point" (
  eye: Across,
  x: Across,
  y: Height,
) {
  point = at(F64(x), F64(y))
  sight = apparent(F64(eye), point) - eye_at(F64(eye))
  in_water = sight.lean().to_radians()
  in_air = (in_water.sin() * 4.0 / 3.0).asin()
  surface = at(F64(eye) + 90.0 * in_water.tan(), 0.0)
  reached = surface + leaning(in_air.to_degrees()) * (sight.length() - 90.0 / in_water.cos())
  expect reached.distance_to(point) < 1.0
}

test "an image is never lower than the real point" (eye: Across, x: Across, y: Height) {
  expect apparent(F64(eye), at(F64(x), F64(y))).y >= F64(y) - 0.001
}
