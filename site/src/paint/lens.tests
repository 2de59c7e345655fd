import test_tabs { BrowserTab, css }
import ../pixels { image_of }
import ../player { open_game }
import ../rules/insect { Perch }
import ../rules/pools
import ../rules/samples { pool_named }

fn is_always_in_sight(perch: Perch) -> Bool {
  [-480.0, 0.0, 480.0].all(eye_x => {
    image = Lens { eye_x, distortion: 1.0 }.see(perch.place())
    image.x.abs() < 670.0 and image.y < top - 30.0
  })
}

test "every insect is on the canvas, from either end of the pool" {
  for pool in pools.all {
    for perch in pool.perches { expect is_always_in_sight(perch) }
  }
}

test "so is the highest and furthest insect that a wild pool can have" {
  expect is_always_in_sight(Perch { insect: :moth, x: each(-400, 400), y: 480 })
}

// The part of the world that the "What you see" badge covers, as its bottom right corner.
fn badge_corner(tab: BrowserTab) -> Vector {
  (canvas, badge) = (tab.bounding_box(css("canvas")), tab.bounding_box(css(".viewpoint")))
  scale = 1400.0 / canvas.width
  at(
    (badge.x + badge.width - canvas.x) * scale - 700.0,
    780.0 - (badge.y + badge.height - canvas.y) * scale,
  )
}

fn is_clear_of(corner: Vector, perch: Perch, position: Int) -> Bool {
  image = image_of(perch.place(), position)
  image.x - perch.insect.radius > corner.x or image.y + perch.insect.radius < corner.y
}

test "on a phone that's held sideways, the badge doesn't hide The Thicket's spider" with test_tabs {
  tab = open_game()
  tab.resize(740, 360)
  expect is_clear_of(badge_corner(tab), pool_named("The Thicket").perches[0], 48)
}

test "the badge hides no insect, on any screen or from anywhere in the pool" with test_tabs {
  set_time_limit(120s)
  highest_wild = Perch { insect: :moth, x: -400, y: 480 }
  perches = pools.all.flat_map(pool => pool.perches) + [highest_wild]
  tab = open_game()
  for (across, down) in [
    (320, 568), (390, 664), (500, 900), (768, 1024), (568, 320), (667, 375), (844, 390), (720, 700),
    (932, 430), (960, 500), (1024, 560), (1280, 800), (320, 240), (480, 320),
  ] {
    tab.resize(across, down)
    corner = badge_corner(tab)
    for position in -48..=48 by 8 {
      expect perches.filter(perch => not is_clear_of(corner, perch, position)) == []
    }
  }
}
