// The ending leaves the last shot in sight.
import test_tabs { BoundingBox, BrowserTab, css, wait }
import ./pixels { image_of }
import ./player { ending, open_game, shoot, visit_pool }
import ./rules/pools
import ./rules/vector { Vector, at }

with test_tabs

// Where a part of the world is in the window. `half` is from its middle to a corner.
fn box_of(middle: Vector, half: Vector, canvas: BoundingBox) -> BoundingBox {
  scale = canvas.width / 1400.0
  BoundingBox {
    x: canvas.x + (middle.x - half.x + 700.0) * scale,
    y: canvas.y + (780.0 - middle.y - half.y) * scale,
    width: half.x * 2.0 * scale,
    height: half.y * 2.0 * scale,
  }
}

// No insect or ghost reaches further from its middle than a cricket's feelers do.
const insect_half = at(44.0, 44.0)

fn is_in_window(box: BoundingBox, width: Int, height: Int) -> Bool {
  0.0 <= box.x <= F64(width) - box.width and 0.0 <= box.y <= F64(height) - box.height
}

test "after a last miss on a phone, the verdict, the beetles and the ghost are all in sight" {
  set_time_limit(120s)
  (width, height) = each((320, 568), (360, 740), (390, 844), (740, 360))
  tab = open_game()
  tab.resize(width, height)
  visit_pool(tab, "Close Enough")
  for _ in 0..7 { shoot(tab, -5, -12, 90) }
  wait(1s)
  expect ending(tab)[..2] == ["0 stars", "Still hungry"]
  card = tab.bounding_box(css(".ending"))
  expect is_in_window(card, width, height)

  beetles = pools.all[11].perches.map(perch => perch.place())
  for place in beetles + [image_of(beetles[0], -5)] {
    box = box_of(place, insect_half, tab.bounding_box(css("canvas")))
    expect is_in_window(box, width, height) and not box.overlaps(card)
  }
}
