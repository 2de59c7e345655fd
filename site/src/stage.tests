import test_tabs { BrowserTab, css, open_blank_tab, wait }
import ./pixels { canvas_box, color_at, colors_at, gold, has_fly, moss_green, pixel }
import ./player { dive, headline, open_game, readings, set_aim, shoot, tally, wait_for_turn }

with test_tabs

fn point_at(tab: BrowserTab, x: F64, y: F64) {
  (across, down) = pixel(canvas_box(tab), at(x, y))
  tab.point_at(css("canvas"), across, down)
}

test "the sky is a fan while you aim, and fills the true scene after a spit" {
  tab = open_game()
  expect color_at(tab, -550.0, 170.0).r < 60
  shoot(tab, 0, 20, 50)
  expect color_at(tab, -550.0, 170.0).r > 180
}

test "an insect is drawn only at its image while you aim, and at its place after a spit" {
  // By Snell's law the light from (-310, 300) comes 29.2° off the vertical and crosses at x = -50,
  // after 397 mm in the air.
  tab = open_game()
  expect has_fly(tab, -244.0, 346.0) and not has_fly(tab, -310.0, 300.0)

  // From right underneath, there's no illusion.
  set_aim(tab, -31, 40, 50)
  expect has_fly(tab, -310.0, 300.0) and not has_fly(tab, -244.0, 346.0)

  shoot(tab, 0, 20, 50)
  expect has_fly(tab, -310.0, 300.0) and not has_fly(tab, -244.0, 346.0)
}

test "the pool stirs while you aim, unless reduced motion is asked for, and a shot plays either way" {
  set_time_limit(120s)
  is_reduced = each(false, true)
  tab = open_game()
  tab.set_reduced_motion(is_reduced)

  // These go through the moth's wings, Moss's tail and the bubbles.
  places = [440.0, -190.0].flat_map(y => List.filled_by(200, i => at(F64(i * 2), y)))
  first = colors_at(tab, places)
  wait(700ms)
  expect (colors_at(tab, places) == first) == is_reduced
  shoot(tab, 4, 0, 30)
  expect headline(tab) == ["You ate the moth"]
}

test "an insect that's been eaten is no longer drawn" {
  tab = open_game()
  shoot(tab, -31, 0, 40)
  expect not has_fly(tab, -310.0, 300.0) and has_fly(tab, 330.0, 350.0)
}

test "the surface has the color of the fish that would win there" {
  // From the far left, you need 3.2 s to reach x = 300 and Moss needs 2.5.
  tab = open_game()
  set_aim(tab, -48, 0, 50)
  expect color_at(tab, -200.0, -5.5) == gold
  expect color_at(tab, 300.0, -5.5) == moss_green
}

test "a drag in the air aims, even when it strays into the water, and ends when it's let go" {
  tab = open_game()

  // This is 500 mm from the eye, at the angle of a 3-4-5 triangle.
  point_at(tab, 300.0, 310.0)
  tab.pointer_down()
  expect readings(tab) == ["middle", "37° right", "58%"]
  point_at(tab, -450.0, -90.0)
  tab.pointer_up()
  point_at(tab, 0.0, 600.0)
  expect readings(tab) == ["middle", "65° left", "50%"]
}

test "a drag in the water swims, and a fish that's taken by its side doesn't jump" {
  tab = open_game()
  point_at(tab, 60.0, -150.0)
  tab.pointer_down()
  expect readings(tab)[0] == "middle"
  point_at(tab, 260.0, 200.0)
  tab.pointer_up()
  expect readings(tab) == ["20 cm right", "straight up", "50%"]

  point_at(tab, -300.0, -150.0)
  tab.pointer_down()
  expect readings(tab)[0] == "30 cm left"
}

test "a click on the true scene dives again, and leaves the aim alone" {
  tab = open_game()
  shoot(tab, 0, 20, 50)
  point_at(tab, -300.0, 300.0)
  tab.pointer_down()
  wait_for_turn(tab)
  point_at(tab, -200.0, 300.0)
  expect tab.is_visible("What you see") and readings(tab) == ["middle", "20° right", "50%"]
}

test "a right click neither aims nor dives" {
  set_time_limit(120s)
  tab = open_game()
  set_aim(tab, 4, 20, 30)
  tab.right_click(css("canvas"))
  expect readings(tab) == ["4 cm right", "20° right", "30%"]
  shoot(tab, 4, 0, 30)
  tab.right_click(css("canvas"))
  wait(1s)
  expect tab.is_visible("What's really there") and headline(tab) == ["You ate the moth"]
}

test "a finger aims until the browser cancels its touch" {
  tab = open_blank_tab()
  tab.add_touch_screen()
  tab.visit("/")
  (across, down) = pixel(canvas_box(tab), at(300.0, 310.0))
  tab.finger_down(css("canvas"), across, down)
  tab.cancel_touch()
  point_at(tab, -300.0, 500.0)
  expect readings(tab) == ["middle", "37° right", "58%"] and tally(tab).last() == "8 spits left"
}

test "the arrow's handle is drawn where it was dragged to" {
  tab = open_game()
  point_at(tab, -180.0, 150.0)
  tab.pointer_down()
  expect color_at(tab, -180.0, 150.0) == gold
}

test "a grip's tag is over the image, and doesn't give the true place away" {
  // These are on the dark rim of where each tag would be.
  tab = open_game()
  expect color_at(tab, -244.0 - 20.0, 346.0 + 80.0).g < 120
  expect color_at(tab, -310.0 - 20.0, 300.0 + 80.0).g > 180
}

test "after a miss, a ghost is left where the insect looked to be" {
  tab = open_game()
  shoot(tab, 0, -28, 100)
  expect 120 < color_at(tab, -244.0, 351.0).g < 190
}

fn has_blue_dot_near(tab: BrowserTab, x: F64, y: F64) -> Bool {
  (across, down) = pixel(canvas_box(tab), at(x, y))
  for dx in -4..=4 by 2 {
    for dy in -6..=6 {
      color = tab.color_at(css("canvas"), across + F64(dx), down + F64(dy))
      if color.r < 90 and color.b > 180 { return true }
    }
  }

  false
}

test "the last jet's trail is refracted like everything else" {
  tab = open_game()
  shoot(tab, -15, 0, 50)
  expect has_blue_dot_near(tab, -150.0, 300.0)

  // Now that place is 310 mm to the left, as the fly was from the middle.
  dive(tab)
  set_aim(tab, 16, 30, 50)
  wait(300ms)
  expect has_blue_dot_near(tab, 160.0 - 244.0, 346.0) and not has_blue_dot_near(tab, -150.0, 300.0)
}

test "the trail of a jet that fell back in ends at the edge of the fan, and not at its true place" {
  set_time_limit(120s)

  // This goes up past the fly, and comes down at x = -134. From 45 cm right, that's seen at the
  // horizon, and the straight line between the two goes through (-97, 104).
  tab = open_game()
  shoot(tab, -30, 3, 10)
  dive(tab)
  set_aim(tab, 45, 3, 10)
  wait(300ms)
  expect has_blue_dot_near(tab, -17.0, 345.0)
  expect not has_blue_dot_near(tab, -97.0, 104.0)
}
