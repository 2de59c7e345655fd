// The pool and the controls are in sight on any screen, and playing never moves them.
import test_tabs { BoundingBox, BrowserTab, css, open_blank_tab, wait }
import ./player { dive, ending, open_game, open_pool, set_aim, shoot, visit_pool, wait_for_turn }

with test_tabs

test "the pool and the main button both fit the screen" {
  set_time_limit(120s)
  (width, height) = each((360, 640), (667, 375), (844, 390), (820, 1180), (1280, 640))
  tab = open_game()
  tab.resize(width, height)
  visit_pool(tab, "Lanterns")
  expect not tab.overflows_horizontally(css("html"))
  for part in ["canvas", "#go"] {
    box = tab.bounding_box(css(part))
    expect box.y >= 0.0 and box.y + box.height <= F64(height)
  }
}

test "in any low window, the whole pool is in sight from the main button" {
  set_time_limit(120s)
  tab = open_pool("Lanterns")
  for width in [568, 640, 704, 705, 844, 1280] {
    for height in [280, 320, 375, 430, 560] {
      tab.resize(width, height)
      tab.focus("Pools")
      tab.focus("Spit")
      expect not tab.overflows_horizontally(css("html"))
      for box in tab.bounding_boxes(css("canvas, #go")) {
        expect box.y >= 0.0 and box.y + box.height <= F64(height)
      }
    }
  }
}

test "on a tiny screen, the whole pool is in sight from each control, and doesn't cover it" {
  set_time_limit(120s)
  tab = open_game()
  for (width, height) in [(320, 240), (479, 320), (320, 480)] {
    tab.resize(width, height)
    for control in ["Spit", "Strength", "Position"] {
      tab.focus(control)
      (pool, focused) = (tab.bounding_box(css("canvas")), tab.bounding_box(css(":focus")))
      expect pool.y >= 0.0 and pool.y + pool.height <= focused.y
      expect focused.y + focused.height <= F64(height)
      expect not tab.overflows_horizontally(css("html"))
    }
  }
}

// The pool, the sliders, the buttons and the room for words, as they are in the window.
fn places(tab: BrowserTab) -> List<BoundingBox> {
  boxes = tab.bounding_boxes(css("canvas, .sliders input, .actions button, .note"))
  expect boxes.size == 8
  boxes
}

fn scroll_to_foot(tab: BrowserTab) {
  tab.scroll_by(css(".sliders small"), 0.0, 5000.0)
  wait(1s)
}

test "in a middling window, nothing moves at a report, a dive or a hint" {
  set_time_limit(120s)
  (width, height) = each((900, 700), (960, 900), (1024, 768))
  tab = open_game()
  tab.resize(width, height)
  visit_pool(tab, "The Procession")
  first = places(tab)
  shoot(tab, 0, 60, 50)
  expect places(tab) == first
  dive(tab)
  expect places(tab) == first
  tab.click("Hint")
  expect places(tab) == first
}

test "at the foot of the page, nothing moves through a shot, its report and the dive" {
  set_time_limit(120s)
  (width, height, is_touched) = each((390, 844, true), (360, 740, true), (1280, 600, false))
  tab = open_blank_tab()
  if is_touched { tab.add_touch_screen() }
  tab.resize(width, height)
  tab.visit("/")
  tab.set_frame_rate(4)
  visit_pool(tab, "Lanterns")
  shoot(tab, -38, 0, 100)
  dive(tab)
  scroll_to_foot(tab)
  expect tab.bounding_box(css("h1")).y < 0.0
  first = places(tab)
  for button in ["Spit", "Dive again"] {
    if is_touched { tab.tap(button) } else { tab.click(button) }
    expect places(tab) == first
    wait_for_turn(tab)
    expect places(tab) == first
  }
}

// Wide screens whose panel is full or taller than the pool, low ones, upright ones and a tiny one.
const screens: List<(Int, Int)> = [
  (1280, 800), (1280, 640), (1024, 768), (720, 700), (1280, 600), (740, 360),
  (320, 568), (390, 844), (700, 1100), (820, 1180), (320, 240),
]

// These have panels from 240 to 352 pixels wide, so each line of the panel wraps in some of them.
fn low_screens() -> List<(Int, Int)> { List.filled_by(17, i => (480 + 14 * i, 360)) }

// It has the size of the page too, since a page that gets shorter is pulled down as it does.
fn places_on(tab: BrowserTab, sizes: [(Int, Int)]) -> List<List<BoundingBox>> {
  found = sizes.map(((width, height)) => {
    tab.resize(width, height)
    places(tab) + [tab.bounding_box(css(".game"))]
  })

  tab.resize(1280, 800)
  found
}

// Plays a supper of The Procession with a meal, a theft, a hold, misses and hints, to its end.
fn play_supper(tab: BrowserTab, check: fn(Str)) {
  set_aim(tab, -10, 0, 100)
  tab.press("space")
  check("a spit")
  wait_for_turn(tab)
  check("a hold's report")
  tab.press("space")
  wait_for_turn(tab)
  check("a dive")
  tab.press("h")
  check("a hint")
  shots = [(20, -49, 83), (10, -30, 20), (-45, 43, 90), (0, 60, 50), (0, 60, 10), (0, 60, 100)]
  for i, (position, angle, strength) in shots {
    set_aim(tab, position, angle, strength)
    tab.press("space")
    wait_for_turn(tab)
    if i == 2 { check("a race's report") }
    tab.press("space")
    wait_for_turn(tab)
  }

  tab.press("h")
  check("a hint that gives up, with one spit left")
  tab.press("space")
  wait_for_turn(tab)
  expect ending(tab)[1] == "Still hungry"
  check("the ending")
}

test "on any screen, nothing moves from the start of a supper to its end" {
  set_time_limit(240s)
  sizes = each(screens, low_screens())
  tab = open_pool("The Procession")
  first = places_on(tab, sizes)
  play_supper(tab, moment => {
    for i, now in places_on(tab, sizes) {
      expect (moment, sizes[i], now) == (moment, sizes[i], first[i])
    }
  })
}

// The reminder is of a race between five fish, under Lanterns' long list of speeds.
fn open_reminder() -> BrowserTab {
  tab = open_pool("Lanterns")
  shoot(tab, -38, 0, 100)
  dive(tab)
  tab
}

test "a reminder leaves everything where a fresh supper has it, with a hint or without" {
  set_time_limit(180s)
  is_hinted = each(false, true)
  tab = open_reminder()
  if is_hinted { tab.click("Hint") }
  expect tab.is_visible("Last shot")
  reminded = places_on(tab, screens)

  tab.click("Start over")
  if is_hinted { tab.click("Hint") } else { set_aim(tab, -38, 0, 100) }
  for i, fresh in places_on(tab, screens) {
    expect (screens[i], reminded[i]) == (screens[i], fresh)
  }
}

test "where room is short the words scroll above the sliders, and a hint is brought into sight" {
  set_time_limit(120s)
  tab = open_reminder()
  tab.resize(900, 640)
  words = tab.bounding_box(css(".words"))
  expect words.y + words.height <= tab.bounding_box(css(".sliders")).y
  expect tab.bounding_box(css(".reminder")).y == words.y
  expect not tab.bounding_box(css(".words small")).overlaps(words)

  tab.scroll_by(css(".words"), 0.0, 1000.0)
  wait(1s)
  last = tab.bounding_box(css(".words small"))
  expect last.y + last.height <= words.y + words.height + 1.0
  tab.click("Hint")
  expect tab.bounding_box(css(".words > h3")).y == tab.bounding_box(css(".words")).y
}

test "the keys don't scroll the page, though the main button is out of sight" {
  set_time_limit(120s)
  (width, height, scroll) = each((740, 300, 0.0), (740, 360, 5000.0), (320, 240, 5000.0))
  tab = open_game()
  tab.resize(width, height)
  visit_pool(tab, "Lanterns")
  tab.focus("Pools")
  tab.focus("Position")
  tab.scroll_by(css("canvas"), 0.0, scroll)
  wait(1s)
  first = places(tab)
  for key in ["h", "space", "space"] {
    tab.press(key)
    wait_for_turn(tab)
    expect (key, places(tab)) == (key, first)
  }
}
