// Reading the canvas back, by places in the world. The tests do their own geometry here, so that a
// slip in the game's shows.
import test_tabs { BoundingBox, BrowserTab, TestColor, css, wait }
import ./paint/area { Area }
import ./rules/vector { Vector, at }

pub const gold = TestColor { r: 255, g: 212, b: 94, a: 255 }
pub const moss_green = TestColor { r: 159, g: 208, b: 122, a: 255 }
pub const pip_orange = TestColor { r: 255, g: 143, b: 107, a: 255 }

pub fn canvas_box(tab: BrowserTab) -> BoundingBox { tab.bounding_box(css("canvas")) }

// How many pixels across and down the canvas a place is. It shows the world from x = -700 to 700,
// and from y = 780 down.
pub fn pixel(canvas: BoundingBox, place: Vector) -> (F64, F64) {
  scale = canvas.width / 1400.0
  ((place.x + 700.0) * scale, (780.0 - place.y) * scale)
}

// Where a part of the world is in the window.
pub fn box_of(canvas: BoundingBox, area: Area) -> BoundingBox {
  to_top_left = at(-area.half.x, area.half.y)
  (left, top) = pixel(canvas, area.center + to_top_left)
  (right, bottom) = pixel(canvas, area.center - to_top_left)
  BoundingBox { x: canvas.x + left, y: canvas.y + top, width: right - left, height: bottom - top }
}

pub fn overlap(one: Area, other: Area) -> Bool {
  (one.center.x - other.center.x).abs() < one.half.x + other.half.x
    and (one.center.y - other.center.y).abs() < one.half.y + other.half.y
}

// The colors in the frame that's showing now.
pub fn colors_now(tab: BrowserTab, places: [Vector]) -> List<TestColor> {
  canvas = canvas_box(tab)
  places.map(place => {
    (across, down) = pixel(canvas, place)
    tab.color_at(css("canvas"), across, down)
  })
}

// The colors once the canvas has caught up with the last step.
pub fn colors_at(tab: BrowserTab, places: [Vector]) -> List<TestColor> {
  wait(300ms)
  colors_now(tab, places)
}

pub fn color_at(tab: BrowserTab, x: F64, y: F64) -> TestColor { colors_at(tab, [at(x, y)])[0] }

// Where a color first and last shows, along a level line through some words.
pub fn writing(tab: BrowserTab, color: TestColor, from: Int, to: Int, y: F64) -> (Int, Int)? {
  row = colors_at(tab, List.filled_by((to - from) / 2, i => at(F64(from + i * 2), y)))
  (from + (try row.find(color)) * 2, from + (try row.find_last_where(it => it == color)) * 2)
}

// A fly's middle is darker than any leaf or sky.
pub fn has_fly(tab: BrowserTab, x: F64, y: F64) -> Bool { color_at(tab, x, y + 5.0).g < 90 }

// A hint's ring is 48 mm from the middle of its insect, whose tag may cover the top of it.
pub fn ring_round(place: Vector) -> List<Vector> {
  [at(-48.0, 0.0), at(0.0, -48.0), at(48.0, 0.0)].map(side => place + side)
}

// Where Snell's law puts a place's image, for a fish at `position`. It owes nothing to the game's
// optics: it turns the fish's look outward until the bent ray has got as far out as the place.
pub fn image_of(place: Vector, position: Int) -> Vector {
  eye_x = F64(position) * 10.0
  across = (place.x - eye_x).abs()
  var in_water = 0.0
  while 90.0 * in_water.tan() + place.y * (in_water.sin() * 4.0 / 3.0).asin().tan() < across {
    in_water += 0.0001
  }

  out = 90.0 * in_water.tan()
  through_air = (across - out).hypot(place.y)
  at(
    eye_x + (out + through_air * in_water.sin()).copysign(place.x - eye_x),
    through_air * in_water.cos(),
  )
}

test "the tests' own law gives the image that was worked out by hand" {
  expect image_of(at(-367.5, 300.0), 10).distance_to(at(-267.5, 400.0)) < 0.1
}
