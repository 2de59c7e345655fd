import test_tabs { css, wait }
import ./player {
  headline, open_game, open_pool, pool_name, race, readings, set_aim, tally, wait_for_turn,
}

with test_tabs

test "a whole turn can be played by keys" {
  set_time_limit(120s)
  tab = open_game()
  for key in ["d", "d", "d", "a", "right", "left", "left", "down", "down", "up"] { tab.press(key) }
  expect readings(tab) == ["4 cm right", "1° left", "48%"]
  tab.press("space")
  wait_for_turn(tab)
  expect headline(tab) == ["You ate the moth"]
  tab.press("left")
  tab.press("space")
  wait_for_turn(tab)
  expect tab.is_visible("What you see") and readings(tab)[1] == "1° left"
  tab.press("shift+r")
  expect tally(tab) == ["You 0", "Moss 0", "8 spits left"]
}

test "the first shot in README.md plays as it's shown there" {
  set_time_limit(120s)
  tab = open_game()
  for _ in 0..2 { tab.press("d") }
  for _ in 0..10 { tab.press("down") }
  expect pool_name(tab) == ["First Bite"] and readings(tab) == ["4 cm right", "straight up", "30%"]
  tab.press("space")
  wait_for_turn(tab)
  expect headline(tab) == ["You ate the moth"]
  expect tab.is_visible("Your push of 43 broke its grip of 20, and the race was on.")
  expect race(tab) == ["You", "1.073 s", "Moss", "2.612 s"]
  tab.press("space")
  wait_for_turn(tab)
  expect tab.is_visible("What you see")
}

test "the keys stop at the limits" {
  tab = open_game()
  set_aim(tab, 47, -65, 99)
  tab.focus("Spit")
  for key in ["d", "left", "up"] { tab.press(key) }
  expect readings(tab) == ["48 cm right", "65° left", "100%"]
}

test "a slider keeps its own arrows, and Space still spits from it" {
  tab = open_game()
  tab.press_in("Position", "right")
  expect readings(tab) == ["1 cm right", "straight up", "50%"]
  tab.press("space")
  expect tally(tab).last() == "7 spits left" and tab.is_focused(css("#go"))
}

test "holding Space down takes only one shot" {
  set_time_limit(120s)
  tab = open_game()
  tab.key_down("space")
  for _ in 0..12 {
    wait(500ms)
    tab.key_repeat("space")
  }

  expect tally(tab).last() == "7 spits left" and tab.is_visible("What's really there")
}

test "Space presses the button that has the focus, and doesn't spit behind a dialog" {
  tab = open_game()
  tab.press_in("Pools", "space")
  expect tab.is_visible("Close")
  tab.press("left")
  tab.press("escape")
  expect tally(tab).last() == "8 spits left" and readings(tab)[1] == "straight up"
}

test "Space spits after a pool has been chosen, or another button pressed" {
  tab = open_pool("Hard Shells")
  tab.press("space")
  expect tally(tab).last() == "5 spits left"
  tab.click("Start over")
  tab.click("Hint")
  tab.click("Turn sound off")
  tab.press("space")
  expect tally(tab).last() == "5 spits left"
}
