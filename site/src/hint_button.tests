// What the page does when you ask for a hint.
import test_tabs { BrowserTab, css }
import ./pixels { colors_at, gold, image_of, ring_round }
import ./player {
  dive, ending, headline, open_game, open_pool, position_of, readings, shoot, tally, wait_for_turn,
}
import ./rules/samples { pool_named }

with test_tabs

// The true places across the pool of the insects that the canvas rings.
fn ringed(tab: BrowserTab, pool: Str) -> List<Int> {
  position = position_of(tab)
  pool_named(pool).perches
    .filter(
      perch => colors_at(tab, ring_round(image_of(perch.place(), position))).all(it => it == gold)
    )
    .map(perch => perch.x)
}

test "a supper's first hint rings an insect, and takes you to a place and a strength" {
  set_time_limit(120s)
  (pool, insect, x, position, strength) = each(
    ("First Bite", "fly", -310, "36 cm left", "20%"),
    ("Pip", "fly", -140, "6 cm left", "80%"),
    ("Hard Shells", "beetle", -330, "48 cm left", "80%"),
    ("The Thicket", "spider", -360, "18 cm left", "60%"),
    ("Lanterns", "firefly", -380, "36 cm left", "30%"),
    ("The Lure", "fly", -380, "18 cm left", "90%"),
    ("Special Delivery", "firefly", 0, "24 cm left", "40%"),
    ("To and Fro", "moth", -280, "8 cm left", "60%"),
  )
  tab = open_pool(pool)
  tab.click("Hint")
  expect headline(tab) == ["Try the ringed {insect}"] and ringed(tab, pool) == [x]
  expect readings(tab) == [position, "straight up", strength]
}

test "a hint gives a place and a strength that win, and lasts until its insect has gone" {
  set_time_limit(120s)
  tab = open_pool("The Low Bough")
  tab.type("Angle", "5")
  tab.click("Hint")
  expect headline(tab) == ["Try the ringed fly"]
  expect readings(tab) == ["12 cm right", "5° right", "60%"]
  expect tab.is_visible("Position: 12 cm right. Strength: about 60%. The angle is up to you.")

  shoot(tab, 12, 5, 60)
  tab.click("Dive again")
  expect headline(tab) == ["Try the ringed fly"]
  wait_for_turn(tab)
  shoot(tab, 12, -37, 60)
  expect headline(tab) == ["You ate the fly"]
  tab.click("Dive again")
  expect headline(tab).is_empty()
}

test "starting over takes the hint away" {
  tab = open_game()
  tab.click("Hint")
  expect headline(tab) == ["Try the ringed fly"]
  tab.click("Start over")
  expect headline(tab).is_empty()
}

test "a hint stands clear of the brace, lasts through a miss, and is dropped when a post moves" {
  set_time_limit(120s)
  tab = open_pool("The Watchers")
  tab.type("Angle", "5")
  tab.click("Hint")
  expect headline(tab) == ["Try the ringed cricket"] and tab.count(css(".words p")) == 1
  expect readings(tab) == ["38 cm right", "5° right", "50%"]
  shoot(tab, 38, 5, 50)
  dive(tab)
  expect headline(tab) == ["Try the ringed cricket"]

  // The cricket is still on its leaf after this.
  shoot(tab, 0, 0, 50)
  dive(tab)
  expect tally(tab)[0] == "You 1" and headline(tab).is_empty()
}

test "with two spits left for three insects, a hint says that it offers just one" {
  set_time_limit(120s)
  tab = open_pool("The Watchers")
  for _ in 0..5 { shoot(tab, 48, 60, 100) }
  dive(tab)
  tab.click("Hint")
  expect headline(tab) == ["Try the ringed cricket"]
  expect tab.is_visible("No way was found to win all that's left, but you can win this one.")
}

test "with spits to spare but no way found to win them all, a hint offers one insect" {
  set_time_limit(120s)
  tab = open_pool("The Procession")
  shoot(tab, 8, -27, 35)
  expect headline(tab) == ["You ate the moth"]
  shoot(tab, 32, -54, 76)
  expect headline(tab) == ["Duchess stole the firefly"]
  dive(tab)
  tab.press("h")
  expect tally(tab).last() == "6 spits left"
  expect tab.is_visible("No way was found to win all that's left, but you can win this one.")
  expect headline(tab) == ["Try the ringed beetle"] and ringed(tab, "The Procession") == [-100]
  expect readings(tab) == ["10 cm right", "54° left", "80%"]
}

test "after a theft, a hint finds a last insect's fine shot, and leaves the angle as it was" {
  set_time_limit(120s)
  tab = open_pool("Special Delivery")
  shoot(tab, 31, -28, 46)
  expect headline(tab) == ["Pip stole the firefly"]
  shoot(tab, -17, 47, 79)
  expect headline(tab) == ["You ate the spider"]
  dive(tab)
  tab.click("Hint")
  expect headline(tab) == ["Try the ringed cricket"] and ringed(tab, "Special Delivery") == [-400]
  expect readings(tab) == ["middle", "47° right", "46%"]
  shoot(tab, 0, -34, 46)
  expect ending(tab)[1..] == ["A fair supper", "You ate 2 of 3. Eat them all for two stars."]
}

test "a hint finds the fine shot that's all that is left between you and three stars" {
  set_time_limit(120s)
  tab = open_pool("Close Enough")
  shoot(tab, 7, 18, 90)
  shoot(tab, 3, -25, 90)
  dive(tab)
  tab.click("Hint")
  expect headline(tab) == ["Try the ringed beetle"]
  expect readings(tab) == ["19 cm left", "25° left", "82%"]
  shoot(tab, -19, 20, 82)
  expect ending(tab)[0] == "3 stars"
}

test "when nothing can be won, a hint says so, leaves the aim alone and suggests starting over" {
  set_time_limit(120s)

  // Eating both moths brings Pip back to the middle, between the beetles.
  tab = open_pool("To and Fro")
  shoot(tab, -8, -26, 60)
  shoot(tab, 6, 29, 60)
  dive(tab)
  tab.click("Hint")
  expect tally(tab)[0] == "You 2" and headline(tab) == ["No winning shot was found"]
  expect tab.is_visible("There's no way to win an insect with your next spit. Try Start over.")
  expect readings(tab) == ["6 cm right", "29° right", "60%"]
  tab.click("Start over")
  expect headline(tab).is_empty()
}

test "a hint that couldn't try every shot doesn't say that there's no way" {
  set_time_limit(120s)
  tab = open_pool("The Procession")
  shoot(tab, 20, -49, 83)
  shoot(tab, 10, -30, 20)
  shoot(tab, -45, 43, 90)
  dive(tab)
  tab.click("Hint")
  expect headline(tab) == ["No winning shot was found"]
  expect tab.texts(css(".note p"))[0]
    == "There were too many shots to try, so a finer shot may still win. Or try Start over."
  expect readings(tab) == ["45 cm left", "43° right", "90%"]
}
