import test_tabs { css, wait }
import ./player {
  description, dive, headline, open_game, open_pool, race, readings, set_aim, shoot, tally,
  wait_for_turn,
}

with test_tabs

test "the sliders read back the aim, and the push that it gives" {
  tab = open_game()
  expect readings(tab) == ["middle", "straight up", "50%"]
  set_aim(tab, -12, 31, 75)
  expect readings(tab) == ["12 cm left", "31° right", "75%"]
  expect tab.is_visible("The jet pushes with 150 at your lips, and 100 at 50 cm.")
}

test "a catch is counted, with the times of the race" {
  tab = open_game()
  expect tally(tab) == ["You 0", "Moss 0", "8 spits left"]

  // The moth drops straight back. You have 90 mm to go at 330 a second, and Moss has 236 at 180.
  shoot(tab, 4, 0, 30)
  expect headline(tab) == ["You ate the moth"]
  expect tab.is_visible("Your push of 43 broke its grip of 20, and the race was on.")
  expect tab.texts(css(".race .number")) == ["1.073 s", "2.612 s"]
  expect tally(tab) == ["You 1", "Moss 0", "7 spits left"]
}

test "an insect that's knocked to another fish feeds that one, and not you" {
  tab = open_game()
  shoot(tab, -48, 57, 60)
  expect headline(tab) == ["Moss stole the fly"]
  expect tally(tab) == ["You 0", "Moss 1", "7 spits left"]
}

test "a weak hit and a miss each cost a spit, and feed nobody" {
  set_time_limit(120s)
  tab = open_game()
  shoot(tab, 33, 0, 15)
  expect headline(tab) == ["The fly held on"]
  shoot(tab, 0, -28, 100)
  expect headline(tab) == ["A miss"]
  expect tally(tab) == ["You 0", "Moss 0", "6 spits left"]
}

test "the score doesn't give away a shot that's still in the air" {
  tab = open_game()
  set_aim(tab, 4, 0, 30)
  tab.click("Spit")
  wait(1s)
  expect tally(tab) == ["You 0", "Moss 0", "7 spits left"] and headline(tab).is_empty()
}

test "a flight through the treetops is hurried, and the race's times are not" {
  set_time_limit(120s)
  tab = open_pool("Off the Trunk")
  tab.set_frame_rate(20)
  set_aim(tab, -42, 0, 100)
  tab.click("Spit")
  wait(2500ms)
  expect headline(tab).is_empty()
  wait(400ms)
  expect headline(tab) == ["You ate the cricket"] and race(tab)[..2] == ["You", "1.073 s"]
}

test "a double click spits once, and the aim can't be changed in the true scene" {
  tab = open_game()
  expect tab.is_visible("What you see") and not tab.is_disabled("Angle")
  tab.double_click("Spit")
  wait_for_turn(tab)
  expect tally(tab).last() == "7 spits left"
  expect tab.is_visible("What's really there") and tab.is_disabled("Angle")
}

test "the canvas is described by where things look, and not where they are" {
  tab = open_game()
  expect tab.attribute(css("canvas"), "aria-label")
    == "The pool as you see it."
      + " A fly with a grip of 30 looks 29° left. A moth with a grip of 20 looks 3° right."
      + " A fly with a grip of 30 looks 28° right. Moss: 18 cm right."
}

test "a post is described to the millimeter only where rivals creep" {
  set_time_limit(120s)

  // A test gets the same random numbers each time, so these pools are always the same.
  (button, posts) = each(
    ("Find a wild pool", "Moss: 25 cm left. Sly: 18 cm right."),
    ("Find a wary pool", "Duchess: 47.4 cm left. Moss: 23.9 cm right."),
  )
  tab = open_game()
  tab.click("Pools")
  tab.click(button)
  expect description(tab).ends_with(posts)
}

test "in the first evening no rival creeps" {
  set_time_limit(120s)
  tab = open_pool("Lanterns")
  shoot(tab, -38, 0, 100)
  expect tab.is_visible("Your push of 147 broke its grip of 40, and the race was on.")
  expect headline(tab) == ["You ate the firefly"] and race(tab)[..2] == ["You", "1.073 s"]
  dive(tab)
  expect description(tab)
    .ends_with("Duchess: 48 cm left. Pip: 56 cm right. Moss: 6 cm right. Sly: 23 cm left.")
}

test "each fish's reaction and speed are listed" {
  tab = open_pool("The Duchess")
  expect tab.texts(css(".speeds b")) == ["You", "Duchess"]
  expect tab.texts(css(".speeds span"))
    == ["off in 0.80 s, then 33 cm/s", "off in 1.35 s, then 70 cm/s"]
}

test "the sound stays off after a reload" {
  tab = open_game()
  tab.click("Turn sound off")
  tab.reload()
  expect tab.is_visible("Turn sound on") and not tab.is_visible("Turn sound off")
}

test "nothing that a player does at random breaks the page" {
  set_time_limit(120s)
  open_game().run_random_steps(60)
}
