// Playing never moves the pool or the controls.
import test_tabs { BoundingBox, BrowserTab, css, open_blank_tab, wait }
import ./player { dive, open_game, set_aim, shoot, visit_pool, wait_for_turn }

with test_tabs

// The pool, the sliders, the buttons and the room for words, as they are in the window.
fn places(tab: BrowserTab) -> List<BoundingBox> {
  boxes = tab.bounding_boxes(css("canvas, .sliders input, .actions button, .note"))
  expect boxes.size == 8
  boxes
}

fn scroll_to_foot(tab: BrowserTab) {
  tab.scroll_by(css(".sliders small"), 0.0, 5000.0)
  wait(1s)
}

test "in a middling window, nothing moves at a report, a dive or a hint" {
  set_time_limit(120s)
  (width, height) = each((900, 700), (960, 900), (1024, 768))
  tab = open_game()
  tab.resize(width, height)
  visit_pool(tab, "The Procession")
  first = places(tab)
  shoot(tab, 0, 60, 50)
  expect places(tab) == first
  dive(tab)
  expect places(tab) == first
  tab.click("Hint")
  expect places(tab) == first
}

test "at the foot of the page, nothing moves through a shot, its report and the dive" {
  set_time_limit(120s)
  (width, height, is_touched) = each((390, 844, true), (360, 740, true), (1280, 600, false))
  tab = open_blank_tab()
  if is_touched { tab.add_touch_screen() }
  tab.resize(width, height)
  tab.visit("/")
  tab.set_frame_rate(4)
  visit_pool(tab, "Lanterns")
  shoot(tab, -38, 0, 100)
  dive(tab)
  scroll_to_foot(tab)
  expect tab.bounding_box(css("h1")).y < 0.0
  first = places(tab)
  for button in ["Spit", "Dive again"] {
    if is_touched { tab.tap(button) } else { tab.click(button) }
    expect places(tab) == first
    wait_for_turn(tab)
    expect places(tab) == first
  }
}
