import test_tabs { css, wait }
import ./player {
  clear_first_pool, description, dive, ending, open_game, open_pool, pool_name, shoot, tally, total,
  visit_pool, wait_for_turn,
}
import ./rules/coarse_search
import ./rules/hints
import ./rules/samples { pool_named }
import ./rules/supper { Supper }

with test_tabs

test "a perfect supper earns three stars, which are there after a reload" {
  set_time_limit(120s)
  tab = open_game()
  clear_first_pool(tab)
  expect ending(tab) == ["3 stars", "A perfect supper", "You ate 3 of 3. Not a drop was wasted."]
  expect tab.count(css(".ending .earned")) == 3
  tab.reload()
  expect pool_name(tab) == ["The Low Bough"] and total(tab) == ["3 of 45 stars"]
}

test "a wasted spit costs a star, and a double click on Next pool doesn't waste another" {
  set_time_limit(120s)
  tab = open_game()
  shoot(tab, 0, 20, 50)
  clear_first_pool(tab)
  expect ending(tab) == ["2 stars", "A feast", "You ate 3 of 3. Waste no spit for three stars."]
  tab.double_click("Next pool")
  expect pool_name(tab) == ["The Low Bough"] and tab.is_visible("Pool 2 of 15")
  expect tally(tab) == ["You 0", "Moss 0", "8 spits left"]
}

test "a worse supper doesn't take stars away" {
  set_time_limit(120s)
  tab = open_game()
  clear_first_pool(tab)
  tab.click("Start over")
  shoot(tab, -48, 57, 60)
  for position in [-31, 4] { shoot(tab, position, 0, 30) }
  expect ending(tab) == ["1 star", "A fair supper", "You ate 2 of 3. Eat them all for two stars."]
  expect total(tab) == ["3 of 45 stars"]
}

test "a star is kept once it's earned, however you leave the rest of the supper" {
  set_time_limit(120s)
  tab = open_game()
  shoot(tab, -31, 0, 30)
  expect total(tab) == ["0 of 45 stars"]
  shoot(tab, 4, 0, 30)
  match each("start over", "another pool", "reload") {
    "start over" => tab.click("Start over")
    "another pool" => visit_pool(tab, "Sly")
    else => tab.reload()
  }

  expect total(tab) == ["1 of 45 stars"]
}

test "a half-eaten supper begins again after a reload" {
  set_time_limit(120s)
  tab = open_game()
  fresh = description(tab)
  shoot(tab, -31, 0, 50)
  expect tally(tab) == ["You 1", "Moss 0", "7 spits left"]
  tab.reload()
  expect pool_name(tab) == ["First Bite"] and tally(tab) == ["You 0", "Moss 0", "8 spits left"]
  expect description(tab) == fresh and total(tab) == ["0 of 45 stars"]
}

test "running out of spits ends the supper, and offers another try" {
  set_time_limit(120s)
  tab = open_pool("Hard Shells")
  for _ in 0..6 { shoot(tab, 48, 0, 100) }
  expect ending(tab) == ["0 stars", "Still hungry", "You ate 0 of 3. Eat half of them for a star."]
  expect tally(tab).last() == "0 spits left"
  tab.click("Try again")
  expect pool_name(tab) == ["Hard Shells"] and tally(tab).last() == "6 spits left"
}

test "leaving while a shot is in the air drops that shot" {
  tab = open_game()
  tab.click("Spit")
  wait(500ms)
  visit_pool(tab, "Sly")
  wait(5s)
  expect tab.is_visible("What you see")
  expect tally(tab) == ["You 0", "Sly 0", "Moss 0", "7 spits left"]
}

test "saved stars that can't be read count as none" {
  tab = open_game()
  tab.store(:local, "progress", `{"best":{"First Bite":9}}`)
  tab.reload()
  expect pool_name(tab) == ["First Bite"] and total(tab) == ["0 of 45 stars"]
}

test "a wild pool is new each time, but starting over keeps it" {
  set_time_limit(120s)
  tab = open_game()
  var seen = List<Text>()
  for _ in 0..2 {
    tab.click("Pools")
    tab.click("Find a wild pool")
    seen.push(description(tab))
  }

  expect pool_name(tab) == ["Wild Water"] and seen[0] != seen[1]
  tab.click("Start over")
  expect description(tab) == seen[1]
}

test "Lanterns leads on to The Watchers" {
  set_time_limit(120s)
  tab = open_pool("Lanterns")
  var rest = Supper(pool_named("Lanterns"))
  while coarse_search.best_opening(rest.pool, rest.perched) is some(opening) {
    aim = opening.aim()
    shoot(tab, aim.position, aim.angle, aim.strength)
    _ = rest.spit(aim)
  }

  expect ending(tab)[2] == "You ate 5 of 5. Not a drop was wasted."
  tab.click("Next pool")
  expect pool_name(tab) == ["The Watchers"]
}

test "a browser that had all of the first evening's stars opens at the second, and keeps them" {
  tab = open_game()
  tab.store(
    :local,
    "progress",
    `{"best":{"First Bite":3,"The Low Bough":3,"Pip":3,"Hard Shells":3,"The Duchess":3,"Sly":3,`
      + `"Off the Trunk":3,"The Thicket":3,"Lanterns":3}}`,
  )
  tab.reload()
  expect pool_name(tab) == ["The Watchers"] and tab.is_visible("Pool 10 of 15")
  expect total(tab) == ["27 of 45 stars"]
}

test "the pools are listed as two evenings, and none is locked" {
  tab = open_game()
  tab.click("Pools")
  expect tab.texts(css(".evening h3")) == ["The first evening", "The second evening"]
  expect tab.count(css("[aria-label='The first evening'] button:enabled")) == 9
  expect tab.texts(css("[aria-label='The second evening'] button:enabled")) == [
    "10. The Watchers",
    "11. The Lure",
    "12. Close Enough",
    "13. Special Delivery",
    "14. To and Fro",
    "15. The Procession",
  ]
}

test "on a phone each pool's name is centered in its button, on one line or two" {
  tab = open_game()
  tab.resize(360, 740)
  tab.click("Pools")
  names = tab.bounding_boxes(css(".pools .name"))
  expect names.size == 15 and names[1].height > names[0].height * 1.5
  for i, button in tab.bounding_boxes(css(".pools button")) {
    expect (names[i].x + names[i].width / 2.0 - (button.x + button.width / 2.0)).abs() < 0.5
  }
}

test "a wild pool's supper isn't saved" {
  set_time_limit(120s)
  tab = open_game()
  tab.click("Pools")
  tab.click("Find a wild pool")
  for _ in 0..7 { shoot(tab, 48, 65, 100) }
  expect tab.is_visible("Still hungry") and tab.stored(:local, "progress") is none
}

test "nor is a star that's earned in a wild pool, which leads to another" {
  set_time_limit(120s)
  tab = open_game()
  tab.click("Pools")
  tab.click("Find a wild pool")

  // A test gets the same random numbers each time, and these win two of that pool's four insects.
  shoot(tab, 0, -20, 30)
  shoot(tab, 12, -3, 60)
  expect tally(tab)[0] == "You 2" and tab.stored(:local, "progress") is none
  for _ in 0..5 { shoot(tab, 48, 65, 100) }
  tab.click("Next pool")
  expect pool_name(tab) == ["Wild Water"] and tally(tab)[0] == "You 0"
}

test "the last pool's hints earn three stars, and it leads on to a wary pool" {
  set_time_limit(120s)
  tab = open_pool("The Procession")
  var rest = Supper(pool_named("The Procession"))
  while hints.of(rest).opening() is some(opening) {
    aim = opening.aim()
    if tab.is_visible("Dive again") { dive(tab) }
    tab.click("Hint")
    tab.type("Angle", "{aim.angle}")
    tab.click("Spit")
    wait_for_turn(tab)
    _ = rest.spit(aim)
  }

  expect ending(tab)[0] == "3 stars"
  tab.click("Next pool")
  expect pool_name(tab) == ["Wary Water"] and total(tab) == ["3 of 45 stars"]
}

test "a wary pool can be started over, keeps no stars, and leads to another" {
  set_time_limit(120s)
  tab = open_game()
  tab.click("Pools")
  tab.click("Find a wary pool")
  fresh = description(tab)

  // A test gets the same random numbers each time, and these win that pool's four insects.
  shoot(tab, 15, -25, 80)
  tab.click("Start over")
  expect pool_name(tab) == ["Wary Water"] and description(tab) == fresh
  for (position, angle, strength) in [(15, -25, 80), (-24, 55, 70), (-2, 24, 40), (18, -46, 50)] {
    shoot(tab, position, angle, strength)
  }

  expect ending(tab)[0] == "3 stars" and tab.stored(:local, "progress") is none
  tab.click("Next pool")
  expect pool_name(tab) == ["Wary Water"] and description(tab) != fresh
}
