import test_tabs { css, wait }
import ./player { headline, open_game, readings, set_aim, shoot, tally, visit_pool, wait_for_turn }

with test_tabs

test "the sliders read back the aim, and the push that it gives" {
  tab = open_game()
  expect readings(tab) == ["middle", "straight up", "50%"]
  set_aim(tab, -12, 31, 75)
  expect readings(tab) == ["12 cm left", "31° right", "75%"]
  expect tab.is_visible("The jet pushes with 150 at your lips, and 100 at 50 cm.")
}

test "a catch is counted, with the times of the race" {
  tab = open_game()
  expect tally(tab) == ["You 0", "Moss 0", "8 spits left"]

  // The moth drops straight back. You have 90 mm to go at 330 a second, and Moss has 236 at 180.
  shoot(tab, 4, 0, 30)
  expect headline(tab) == ["You ate the moth"]
  expect tab.is_visible("Your push of 43 broke its grip of 20, and the race was on.")
  expect tab.texts(css(".race .number")) == ["1.073 s", "2.612 s"]
  expect tally(tab) == ["You 1", "Moss 0", "7 spits left"]
}

test "an insect that's knocked to another fish feeds that one, and not you" {
  tab = open_game()
  shoot(tab, -48, 57, 60)
  expect headline(tab) == ["Moss stole the fly"]
  expect tally(tab) == ["You 0", "Moss 1", "7 spits left"]
}

test "a weak hit and a miss each cost a spit, and feed nobody" {
  set_time_limit(120s)
  tab = open_game()
  shoot(tab, 33, 0, 15)
  expect headline(tab) == ["The fly held on"]
  shoot(tab, 0, -28, 100)
  expect headline(tab) == ["A miss"]
  expect tally(tab) == ["You 0", "Moss 0", "6 spits left"]
}

test "the score doesn't give away a shot that's still in the air" {
  tab = open_game()
  set_aim(tab, 4, 0, 30)
  tab.click("Spit")
  wait(1s)
  expect tally(tab) == ["You 0", "Moss 0", "7 spits left"] and headline(tab).is_empty()
}

test "a double click spits once, and the aim can't be changed in the true scene" {
  tab = open_game()
  expect tab.is_visible("What you see") and not tab.is_disabled("Angle")
  tab.double_click("Spit")
  wait_for_turn(tab)
  expect tally(tab).last() == "7 spits left"
  expect tab.is_visible("What's really there") and tab.is_disabled("Angle")
}

test "the canvas is described by where things look, and not where they are" {
  tab = open_game()
  expect tab.attribute(css("canvas"), "aria-label")
    == "The pool as you see it."
      + " A fly with a grip of 30 looks 29° left. A moth with a grip of 20 looks 3° right."
      + " A fly with a grip of 30 looks 28° right. Moss: 18 cm right."
}

test "a hint gives a place and a strength that win, and lasts until its insect has gone" {
  set_time_limit(120s)
  tab = open_game()
  visit_pool(tab, "The Low Bough")
  tab.type("Angle", "5")
  tab.click("Hint")
  expect headline(tab) == ["Try the ringed fly"]
  expect readings(tab) == ["12 cm right", "5° right", "60%"]
  expect tab.is_visible("Position: 12 cm right. Strength: about 60%. The angle is up to you.")

  shoot(tab, 12, 5, 60)
  tab.click("Dive again")
  expect headline(tab) == ["Try the ringed fly"]
  wait_for_turn(tab)
  shoot(tab, 12, -37, 60)
  expect headline(tab) == ["You ate the fly"]
  tab.click("Dive again")
  expect headline(tab).is_empty()
}

test "each fish's reaction and speed are listed" {
  tab = open_game()
  visit_pool(tab, "The Duchess")
  expect tab.texts(css(".form b")) == ["You", "Duchess"]
  expect tab.texts(css(".form span"))
    == ["off in 0.80 s, then 33 cm/s", "off in 1.35 s, then 70 cm/s"]
}

test "the help lists the keys, and leaves the game as it was" {
  tab = open_game()
  set_aim(tab, 10, 20, 30)
  tab.click("How to play")
  expect tab.is_visible("Swim left")
  tab.click("Back to the water")
  expect not tab.is_visible("Swim left") and readings(tab) == ["10 cm right", "20° right", "30%"]
}

test "the help says what an insect does on a bough, and who keeps the spot" {
  tab = open_game()
  tab.click("How to play")
  expect tab.has_text(css(".help"), "lands on top of a bough scrambles to its free end")
  expect tab.has_text(css(".help"), "The first fish there keeps the spot, even if it has to wait")
}

test "the help gives the second evening's rules" {
  tab = open_game()
  tab.click("How to play")
  expect tab.has_text(css(".help"), "less than 20 cm to the left or right of its true place")
  expect tab.has_text(css(".help"), "each waiting rival moves its post 15 cm toward the splash")
  expect tab.has_text(css(".help"), "a hint is dropped when a rival's post moves")
}

test "the help mentions the reminder" {
  tab = open_game()
  tab.click("How to play")
  expect tab.has_text(css(".help"), "until your next spit, “Last shot” in the panel reminds you")
}

test "the sound stays off after a reload" {
  tab = open_game()
  tab.click("Turn sound off")
  tab.reload()
  expect tab.is_visible("Turn sound on") and not tab.is_visible("Turn sound off")
}

test "the pool and the main button both fit the screen" {
  set_time_limit(120s)
  (width, height) = each((360, 640), (667, 375), (844, 390), (820, 1180), (1280, 640))
  tab = open_game()
  tab.resize(width, height)
  visit_pool(tab, "Lanterns")
  expect not tab.overflows_horizontally(css("html"))
  for part in ["canvas", "#go"] {
    box = tab.bounding_box(css(part))
    expect box.y >= 0.0 and box.y + box.height <= F64(height)
  }
}

test "in any low window, the whole pool is in sight from the main button" {
  set_time_limit(120s)
  tab = open_game()
  visit_pool(tab, "Lanterns")
  for width in [568, 640, 704, 705, 844, 1280] {
    for height in [280, 320, 375, 430, 560] {
      tab.resize(width, height)
      tab.focus("Pools")
      tab.focus("Spit")
      expect not tab.overflows_horizontally(css("html"))
      for box in tab.bounding_boxes(css("canvas, #go")) {
        expect box.y >= 0.0 and box.y + box.height <= F64(height)
      }
    }
  }
}

test "on a tiny screen, the whole pool is in sight from each control, and doesn't cover it" {
  set_time_limit(120s)
  tab = open_game()
  for (width, height) in [(320, 240), (479, 320), (320, 480)] {
    tab.resize(width, height)
    for control in ["Spit", "Strength", "Position"] {
      tab.focus(control)
      (pool, focused) = (tab.bounding_box(css("canvas")), tab.bounding_box(css(":focus")))
      expect pool.y >= 0.0 and pool.y + pool.height <= focused.y
      expect focused.y + focused.height <= F64(height)
      expect not tab.overflows_horizontally(css("html"))
    }
  }
}

test "nothing that a player does at random breaks the page" {
  set_time_limit(120s)
  open_game().run_random_steps(60)
}

test "starting over takes the hint away" {
  tab = open_game()
  tab.click("Hint")
  expect headline(tab) == ["Try the ringed fly"]
  tab.click("Start over")
  expect headline(tab).is_empty()
}
