// The ending leaves the last shot in sight.
import test_tabs { BoundingBox, BrowserTab, css, wait }
import ./paint/area { Area }
import ./pixels { box_of, canvas_box, image_of }
import ./player { clear_first_pool, ending, open_game, shoot, visit_pool }
import ./rules/pools
import ./rules/samples { pool_named }
import ./rules/vector { Vector, at }

with test_tabs

// No insect or ghost reaches further from its middle than a cricket's feelers do.
fn insect_at(place: Vector) -> Area { Area { center: place, half: at(44.0, 44.0) } }

fn is_in_window(box: BoundingBox, width: Int, height: Int) -> Bool {
  0.0 <= box.x <= F64(width) - box.width and 0.0 <= box.y <= F64(height) - box.height
}

test "after a last miss on a phone, the verdict, the beetles and the ghost are all in sight" {
  set_time_limit(120s)
  (width, height) = each((320, 568), (360, 740), (390, 844), (740, 360))
  tab = open_game()
  tab.resize(width, height)
  visit_pool(tab, "Close Enough")
  for _ in 0..7 { shoot(tab, -5, -12, 90) }
  wait(1s)
  expect ending(tab)[..2] == ["0 stars", "Still hungry"]
  card = tab.bounding_box(css(".ending"))
  expect is_in_window(card, width, height)

  beetles = pool_named("Close Enough").perches.map(perch => perch.place())
  for place in beetles + [image_of(beetles[0], -5)] {
    box = box_of(canvas_box(tab), insect_at(place))
    expect is_in_window(box, width, height) and not box.overlaps(card)
  }
}

// Each insect of the evenings and of a random pool's corners, and its ghosts from across the pool.
fn insects_and_ghosts() -> List<Vector> {
  corners = [-400.0, 400.0].flat_map(x => [at(x, 280.0), at(x, 480.0)])
  insects = pools.all.flat_map(pool => pool.perches.map(perch => perch.place())) + corners
  insects + insects.flat_map(place => [-48, -24, 0, 24, 48].map(from => image_of(place, from)))
}

fn earn(tab: BrowserTab, stars: Int) {
  match stars {
    0 => for _ in 0..8 { shoot(tab, 48, 65, 100) }
    1 => {
      shoot(tab, -48, 57, 60)
      for position in [-31, 4] { shoot(tab, position, 0, 30) }
    }
    else => {
      if stars == 2 { shoot(tab, 48, 65, 100) }
      clear_first_pool(tab)
    }
  }

  wait(1s)
  expect ending(tab)[0] == stars.with_noun("star", "stars")
}

test "on any screen, each ending is in sight, and clear of wherever an insect or a ghost can be" {
  set_time_limit(120s)
  places = insects_and_ghosts()
  tab = open_game()
  earn(tab, each(0..4))
  for width in [320, 390, 480, 740, 950, 1280, 1920] {
    for height in [240, 360, 740, 1080] {
      tab.resize(width, height)
      (canvas, card) = (canvas_box(tab), tab.bounding_box(css(".ending")))
      expect places.all(place => not box_of(canvas, insect_at(place)).overlaps(card))
      expect is_in_window(card, width, height) and not tab.overflows_horizontally(css(".ending"))
    }
  }
}
