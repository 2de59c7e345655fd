import test_tabs { css }
import ./player { open_game, readings, set_aim }

with test_tabs

test "the help lists the keys, and leaves the game as it was" {
  tab = open_game()
  set_aim(tab, 10, 20, 30)
  tab.click("How to play")
  expect tab.is_visible("Swim left")
  tab.click("Back to the water")
  expect not tab.is_visible("Swim left") and readings(tab) == ["10 cm right", "20° right", "30%"]
}

test "the help says what an insect does on a bough, and who keeps the spot" {
  tab = open_game()
  tab.click("How to play")
  expect tab.has_text(css(".help"), "lands on top of a bough scrambles to its free end")
  expect tab.has_text(css(".help"), "The first fish there keeps the spot, even if it has to wait")
}

test "the help gives the second evening's rules" {
  tab = open_game()
  tab.click("How to play")
  expect tab.has_text(css(".help"), "less than 20 cm to the left or right of its true place")
  expect tab.has_text(css(".help"), "each waiting rival moves its post 15 cm toward the splash")
  expect tab.has_text(css(".help"), "a hint is dropped when a rival's post moves")
}

test "the help mentions the reminder" {
  tab = open_game()
  tab.click("How to play")
  expect tab.has_text(css(".help"), "until your next spit, “Last shot” in the panel reminds you")
}
