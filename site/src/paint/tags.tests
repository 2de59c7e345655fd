import test_tabs { BrowserTab, TestColor, css }
import ../pixels { box_of, canvas_box, colors_at, overlap }
import ../player { open_game, set_aim, visit_pool }
import ../rules/insect { Insect, Perch }
import ../rules/jet { Position }
import ../rules/pools
import ../rules/samples { pool_named }
import ./brush { text_height }
import ./lens { Lens }

fn sightings(perches: [Perch], position: Position) -> List<Sighting> {
  sight = Lens { eye_x: F64(position) * 10.0, distortion: 1.0 }
  perches.map(perch => Sighting {
    grip: perch.grip(position),
    stance: perch.stance(position),
    image: sight.see(perch.place()),
  })
}

fn tags_of(perches: [Perch], position: Position, canvas_width: Int) -> List<Tag> {
  lay_out(sightings(perches, position), text_height(canvas_width), [badge(canvas_width)])
}

fn grip_on(tag: Tag) -> Int? { tag.words.words().list().last()?.to_int() }

// The grips on the tags that no other tag overlaps, from 48 cm right on a canvas of 360 pixels.
fn clear_grips(name: Str) -> List<Int> {
  all = tags_of(pool_named(name).perches, 48, 360)
  all.filter(tag => all.count(other => overlap(tag.area, other.area)) == 1).filter_map(grip_on)
}

test "on a phone, no tag hides another from the right of The Low Bough or Lanterns" {
  expect clear_grips("The Low Bough") == [30, 20, 30]
  expect clear_grips("Lanterns") == [40, 40, 110, 40, 40]
}

// The "What you see" badge stays within this, as a test below shows.
fn badge(canvas_width: Int) -> Area {
  pixel = 1400.0 / F64(canvas_width)
  half = at(max(395.0, 64.0 * pixel), max(105.0, 16.0 * pixel)) / 2.0
  Area { center: at(half.x - 700.0, 780.0 - half.y), half }
}

// How far a point is from a tag, which is a row of discs.
fn gap(point: Vector, tag: Tag) -> F64 {
  Area { center, half } = tag.area
  spine = half.x - half.y
  point.distance_to(at(point.x.clamp(center.x - spine, center.x + spine), center.y)) - half.y
}

fn expect_readable(perches: [Perch], position: Position, canvas_width: Int) {
  insects = sightings(perches, position)
  all = tags_of(perches, position, canvas_width)
  expect all.filter_map(grip_on) == perches.map(perch => perch.grip(position))
  for i, tag in all {
    Area { center, half } = tag.area
    pixels_high = tag.text_height * F64(canvas_width) / 1400.0
    expect pixels_high > (if canvas_width < 236 { 8.0 } else { 9.99 })
    expect half.y * 2.0 > tag.text_height

    // It's on the canvas and above the water, where the fishes' names are, and nothing is over it.
    expect center.x.abs() + half.x <= 700.0 and half.y <= center.y <= 780.0 - half.y
    expect not overlap(tag.area, badge(canvas_width))
    expect all.count(other => overlap(tag.area, other.area)) == 1

    // It's beside its own insect, and clearly further from the rest. A cricket's feelers reach
    // 44 mm, and no other insect is as large.
    own = gap(insects[i].image, tag)
    expect 44.0 < own < 90.0
    expect insects.count(insect => gap(insect.image, tag) < own * 1.25) == 1
  }
}

const smallest_canvas = 192

test "in the evenings' pools, every grip can be read from every position, on any canvas" {
  set_time_limit(120s)
  canvas_width = each(smallest_canvas, 210, 236, 256, 320, 360, 430, 545, 700, 1400)
  for pool in pools.all {
    for position in -48..=48 { expect_readable(pool.perches, position, canvas_width) }
  }
}

fn wild_row(insect: Insect, heights: [Int]) -> List<Perch> {
  List.filled_by(4, i => Perch { insect, x: -400 + 140 * i, y: heights[i] })
}

test "there's room for an insect that's hemmed in by the badge, and for a close row of beetles" {
  for position in -48..=48 {
    expect_readable(wild_row(:cricket, [463, 398, 280, 280]), position, smallest_canvas)
    expect_readable(wild_row(:beetle, [280, 320, 345, 360]), position, smallest_canvas)
  }
}

test "a tag is in full and right over its insect while they all have room for that" {
  all = tags_of(pool_named("First Bite").perches, 0, 880)
  expect all.map(tag => tag.words) == ["grip 30", "grip 20", "grip 30"]
  for tag in all {
    expect tag.area.center.distance_to(tag.insect.image + at(0.0, 68.4)) < 0.01
  }
}

fn words_in_watchers(position: Position) -> List<Text> {
  tags_of(pool_named("The Watchers").perches, position, 1400).map(tag => tag.words)
}

test words_in_watchers {
  -20 => ["braced 200", "grip 20", "wary 60"]
  -1  => ["braced 200", "grip 20", "braced 200"]
  0   => ["wary 30", "grip 20", "braced 200"]
}

type Height = Int where 280 <= it <= 480
type Slack = Int where 0 <= it <= 380
type Wild = (Insect, Height, Slack)
type CanvasWidth = Int where smallest_canvas <= it <= 900

// A wild pool's insects are at least 140 mm apart, which leaves 380 mm of slack to share out.
test "so can the grips of any four insects that a wild or a wary pool can have" (
  a: Wild,
  b: Wild,
  c: Wild,
  d: Wild,
  is_wary: Bool,
  canvas_width: CanvasWidth,
) {
  set_time_limit(120s)
  perches = List.filled_by(4, i => {
    (insect, y, slack) = [a, b, c, d].sorted_by(wild => wild.2)[i]
    Perch { insect, x: -400 + 140 * i + slack, y, is_wary }
  })

  for position in -48..=48 by 8 {
    expect_readable(perches, position, canvas_width)
    expect_readable(perches, position, smallest_canvas)
  }
}

test "from 320 pixels wide, a screen's canvas and badge are as those tests take them"
    with test_tabs {
  set_time_limit(120s)
  tab = open_game()
  for width in [320, 360, 427, 479, 480, 568, 667, 705, 950, 1280] {
    for height in [240, 320, 490, 740] {
      tab.resize(width, height)
      (canvas, shown) = (canvas_box(tab), tab.bounding_box(css(".viewpoint")))
      expect canvas.width >= F64(smallest_canvas)
      most = box_of(canvas, badge(canvas.width.to_int_clamped(0, 9999)))
      expect shown.x + shown.width <= most.x + most.width
      expect shown.y + shown.height <= most.y + most.height
    }
  }
}

// The colors along a line through a tag's writing.
fn row_through(tab: BrowserTab, tag: Tag) -> List<TestColor> {
  Area { center, half } = tag.area
  colors_at(tab, List.filled_by(31, i => center + at(half.x * F64(i - 15) / 17.0, 0.0)))
}

// White writing, with the dark tag at each end of it.
fn is_written(row: [TestColor]) -> Bool {
  row.count(color => min(color.r, color.b) > 200) >= 3 and row[0].g < 110 and row[30].g < 110
}

test "on a phone, each of those tags is drawn where it was laid out" with test_tabs {
  set_time_limit(120s)
  pool = pool_named(each("The Low Bough", "Lanterns"))
  tab = open_game()
  tab.resize(360, 740, pixel_ratio: 2.0)
  visit_pool(tab, pool.name)
  set_aim(tab, 48, 0, 50)
  for tag in tags_of(pool.perches, 48, 360) { expect is_written(row_through(tab, tag)) }
}

test "the page keeps The Thicket's spider's tag out from under the real badge" with test_tabs {
  set_time_limit(120s)
  thicket = pool_named("The Thicket")
  tab = open_game()
  tab.resize(480, 320, pixel_ratio: 2.0)
  visit_pool(tab, thicket.name)
  set_aim(tab, 48, 0, 50)
  careless = lay_out(sightings(thicket.perches, 48), text_height(192), [])[0]
  expect not is_written(row_through(tab, careless))
  expect is_written(row_through(tab, tags_of(thicket.perches, 48, 192)[0]))
}

// Whether a tag is light behind the start of its writing, and whether that shade fills its corner.
fn shade_and_shape(tab: BrowserTab, tag: Tag) -> Text {
  Area { center, half } = tag.area
  inside = half - at(0.16, 0.16) * tag.text_height
  colors = colors_at(tab, [center - at(inside.x, 0.0), center + inside])
  shade = if colors[0].g > 200 { "light" } else { "dark" }
  "{shade} and {if colors[0] == colors[1] { "square" } else { "round" }}"
}

test "as you swim, a tag shows its insect's stance by its shade and shape" with test_tabs {
  set_time_limit(120s)
  (ordinary, wary, braced) = ("dark and round", "light and round", "dark and square")
  tab = open_game()
  tab.resize(320, 568, pixel_ratio: 2.0)
  visit_pool(tab, "The Watchers")
  for (position, looks) in [(-20, [braced, ordinary, wary]), (0, [wary, ordinary, braced])] {
    set_aim(tab, position, 60, 10)
    for i, tag in tags_of(pool_named("The Watchers").perches, position, 320) {
      expect shade_and_shape(tab, tag) == looks[i]
    }
  }
}

test "the aiming arrow doesn't cover a grip" with test_tabs {
  // The handle is at a height of 366 mm, which is behind the tag of the fly that's right overhead.
  tab = open_game()
  set_aim(tab, -31, 0, 51)
  row = row_through(tab, tags_of(pool_named("First Bite").perches, -31, 880)[0])
  expect is_written(row) and not row.has(pixels.gold)
}
