import test_tabs { BrowserTab, css }
import ../pixels { box_of, canvas_box, image_of }
import ../player { open_game }
import ../rules/insect { Perch }
import ../rules/pools
import ../rules/samples { pool_named }
import ./area { Area }

fn is_always_in_sight(perch: Perch) -> Bool {
  [-480.0, 0.0, 480.0].all(eye_x => {
    image = Lens { eye_x, distortion: 1.0 }.see(perch.place())
    image.x.abs() < 670.0 and image.y < top - 30.0
  })
}

test "every insect is on the canvas, from either end of the pool" {
  for pool in pools.all {
    for perch in pool.perches { expect is_always_in_sight(perch) }
  }
}

test "so is the highest and furthest insect that a wild pool can have" {
  expect is_always_in_sight(Perch { insect: :moth, x: each(-400, 400), y: 480 })
}

// The insects that reach into the corner where the "What you see" badge is, from any of the
// positions.
fn under_badge(tab: BrowserTab, perches: [Perch], positions: [Int]) -> List<Perch> {
  (canvas, badge) = (canvas_box(tab), tab.bounding_box(css(".viewpoint")))
  perches.filter(perch => positions.any(position => {
    half = at(perch.insect.radius, perch.insect.radius)
    box = box_of(canvas, Area { center: image_of(perch.place(), position), half })
    not (box.x > badge.x + badge.width or box.y > badge.y + badge.height)
  }))
}

test "on a phone that's held sideways, the badge doesn't hide The Thicket's spider" with test_tabs {
  tab = open_game()
  tab.resize(740, 360)
  expect under_badge(tab, pool_named("The Thicket").perches[..1], [48]) == []
}

test "the badge hides no insect, on any screen or from anywhere in the pool" with test_tabs {
  set_time_limit(120s)
  highest_wild = Perch { insect: :moth, x: -400, y: 480 }
  perches = pools.all.flat_map(pool => pool.perches) + [highest_wild]
  tab = open_game()
  for (across, down) in [
    (320, 568), (390, 664), (500, 900), (768, 1024), (568, 320), (667, 375), (844, 390), (720, 700),
    (932, 430), (960, 500), (1024, 560), (1280, 800), (320, 240), (480, 320),
  ] {
    tab.resize(across, down)
    expect under_badge(tab, perches, List.filled_by(13, i => 8 * i - 48)) == []
  }
}
