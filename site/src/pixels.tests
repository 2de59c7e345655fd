// Reading the canvas back, by places in the world.
import test_tabs { BrowserTab, TestColor, css, wait }
import ./rules/vector { Vector, at }

pub const gold = TestColor { r: 255, g: 212, b: 94, a: 255 }
pub const moss_green = TestColor { r: 159, g: 208, b: 122, a: 255 }
pub const pip_orange = TestColor { r: 255, g: 143, b: 107, a: 255 }

// The pixel for a place in the world, which the canvas shows from x = -700 and y = 780.
pub fn pixel(tab: BrowserTab, x: F64, y: F64) -> (F64, F64) {
  scale = tab.bounding_box(css("canvas")).width / 1400.0
  ((x + 700.0) * scale, (780.0 - y) * scale)
}

// The colors in the frame that's showing now.
pub fn colors_now(tab: BrowserTab, places: [Vector]) -> List<TestColor> {
  (scale, _) = pixel(tab, -699.0, 0.0)
  places.map(it => tab.color_at(css("canvas"), (it.x + 700.0) * scale, (780.0 - it.y) * scale))
}

// The colors once the canvas has caught up with the last step.
pub fn colors_at(tab: BrowserTab, places: [Vector]) -> List<TestColor> {
  wait(300ms)
  colors_now(tab, places)
}

pub fn color_at(tab: BrowserTab, x: F64, y: F64) -> TestColor { colors_at(tab, [at(x, y)])[0] }

// A fly's middle is darker than any leaf or sky.
pub fn has_fly(tab: BrowserTab, x: F64, y: F64) -> Bool { color_at(tab, x, y + 5.0).g < 90 }

// Where Snell's law puts a place's image, for a fish at `position`. It owes nothing to the game's
// optics: it turns the fish's look outward until the bent ray has got as far out as the place.
pub fn image_of(place: Vector, position: Int) -> Vector {
  eye_x = F64(position) * 10.0
  across = (place.x - eye_x).abs()
  var in_water = 0.0
  while 90.0 * in_water.tan() + place.y * (in_water.sin() * 4.0 / 3.0).asin().tan() < across {
    in_water += 0.0001
  }

  out = 90.0 * in_water.tan()
  through_air = (across - out).hypot(place.y)
  at(
    eye_x + (out + through_air * in_water.sin()).copysign(place.x - eye_x),
    through_air * in_water.cos(),
  )
}

test "the tests' own law gives the image that was worked out by hand" {
  expect image_of(at(-367.5, 300.0), 10).distance_to(at(-267.5, 400.0)) < 0.1
}
