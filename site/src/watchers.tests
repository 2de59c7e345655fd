// The second evening's rules, as they're played in The Watchers and after.
import test_tabs { BrowserTab, css }
import ./pixels { color_at, gold }
import ./player {
  description, dive, ending, headline, open_game, readings, set_aim, shoot, tally, total,
  visit_pool,
}

with test_tabs

fn open_watchers() -> BrowserTab {
  tab = open_game()
  visit_pool(tab, "The Watchers")
  tab
}

const first_posts = "Moss: 30 cm left. Pip: 40 cm right."

fn posts(tab: BrowserTab) -> Text { "Moss:{description(tab).cut_text("Moss:").1 else ""}" }

fn race(tab: BrowserTab) -> List<Text> { tab.texts(css(".race span:not(.bar)")) }

// What the description says of each insect, but for where it looks to be.
fn insects_from(tab: BrowserTab, position: Int) -> List<Text> {
  set_aim(tab, position, 0, 50)
  description(tab).split_text(" A ").list()[1..].map(it => it.cut_text(" looks").0)
}

test "the description tells ordinary, wary and braced insects apart as you swim" {
  tab = open_watchers()
  (fly, moth) = ("braced fly with a grip of 200", "moth with a grip of 20")
  cricket = "braced cricket with a grip of 200"
  expect insects_from(tab, -20) == [fly, moth, "wary cricket with a grip of 60"]
  expect insects_from(tab, -1) == [fly, moth, cricket]
  expect insects_from(tab, 0) == ["wary fly with a grip of 30", moth, cricket]
}

test "a braced insect wastes a spit, and no rival moves" {
  tab = open_watchers()
  expect tally(tab) == ["You 0", "Moss 0", "Pip 0", "7 spits left"] and posts(tab) == first_posts
  shoot(tab, -20, 0, 100)
  expect headline(tab) == ["The fly held on"]
  expect tab.is_visible(
    "It saw you and braced. Your push of 150 didn't exceed its grip of 200. No push can, so swim"
      + " further to one side."
  )

  dive(tab)
  expect tally(tab) == ["You 0", "Moss 0", "Pip 0", "6 spits left"] and posts(tab) == first_posts
}

test "a centimeter further off the same shot wins, though you dash under the fly's leaf" {
  set_time_limit(120s)
  tab = open_watchers()
  shoot(tab, -1, -23, 50)
  expect tab.has_text(css(".note"), "It saw you and braced. Your push of 73 didn't")
  shoot(tab, 0, -23, 50)
  expect headline(tab) == ["You ate the fly"]
  expect race(tab) == ["You", "2.016 s", "Moss", "2.471 s", "Pip", "4.370 s"]
  dive(tab)
  expect posts(tab) == "Moss: 39.1 cm left. Pip: 25 cm right."
}

test "a shot at the fly's image misses, and no rival moves" {
  tab = open_watchers()
  shoot(tab, 0, -19, 50)
  expect headline(tab) == ["A miss"] and tab.has_text(css(".note"), "The fly looked 19° left")
  dive(tab)
  expect posts(tab) == first_posts
}

test "cricket, moth and fly earn three stars, which are there after a reload" {
  set_time_limit(120s)
  tab = open_watchers()
  shoot(tab, 39, -26, 50)
  expect headline(tab) == ["You ate the cricket"]
  expect race(tab)[..4] == ["You", "1.858 s", "Pip", "2.101 s"]
  shoot(tab, 0, 0, 50)
  expect headline(tab) == ["You ate the moth"]
  expect race(tab)[..4] == ["You", "1.073 s", "Pip", "1.634 s"]
  shoot(tab, 0, -23, 50)
  expect headline(tab) == ["You ate the fly"]
  expect race(tab)[..4] == ["You", "2.016 s", "Pip", "2.824 s"]
  expect ending(tab)[0] == "3 stars"
  tab.reload()
  expect total(tab) == ["3 of 45 stars"]
}

test "the same shots in another order draw Pip near enough to steal the moth" {
  set_time_limit(120s)
  tab = open_watchers()
  shoot(tab, 39, -26, 50)
  shoot(tab, 0, -23, 50)
  dive(tab)
  expect tally(tab)[0] == "You 2" and posts(tab) == "Moss: 30 cm left. Pip: 10 cm right."
  shoot(tab, 0, 0, 50)
  expect headline(tab) == ["Pip stole the moth"]
  expect race(tab)[..4] == ["Pip", "1.014 s", "You", "1.073 s"] and ending(tab)[0] == "1 star"
  tab.click("Start over")
  expect posts(tab) == first_posts
}

test "rivals creep after a theft too, and starting over puts them back" {
  set_time_limit(120s)
  tab = open_watchers()
  shoot(tab, -3, 27, 50)
  expect headline(tab) == ["Pip stole the cricket"] and race(tab)[..2] == ["Pip", "0.983 s"]
  dive(tab)
  expect posts(tab) == "Moss: 15 cm left. Pip: 31 cm right."
  tab.click("Start over")
  expect posts(tab) == first_posts
}

test "the line along the surface is the race's until you dive, and then goes by the new posts" {
  set_time_limit(120s)

  // From the middle you need 1.28 s to reach x = 130. Pip needs 1.73 s from 40 cm right, and 1.08 s
  // from 25 cm right.
  tab = open_watchers()
  shoot(tab, 0, -23, 50)
  expect color_at(tab, 130.0, -5.5) == gold
  dive(tab)
  expect color_at(tab, 130.0, -5.5) == pixels.pip_orange
}

test "a hint stands clear of the brace, lasts through a miss, and is dropped when a post moves" {
  set_time_limit(120s)
  tab = open_watchers()
  tab.type("Angle", "5")
  tab.click("Hint")
  expect headline(tab) == ["Try the ringed cricket"] and tab.count(css(".words p")) == 1
  expect readings(tab) == ["38 cm right", "5° right", "50%"]
  shoot(tab, 38, 5, 50)
  dive(tab)
  expect headline(tab) == ["Try the ringed cricket"]

  // The cricket is still on its leaf after this.
  shoot(tab, 0, 0, 50)
  dive(tab)
  expect tally(tab)[0] == "You 1" and headline(tab).is_empty()
}

test "with two spits left for three insects, a hint says that it offers just one" {
  set_time_limit(120s)
  tab = open_watchers()
  for _ in 0..5 { shoot(tab, 48, 60, 100) }
  dive(tab)
  tab.click("Hint")
  expect headline(tab) == ["Try the ringed cricket"]
  expect tab.is_visible("No way was found to win all that's left, but you can win this one.")
}

test "a hint finds the fine shot that's all that is left between you and three stars" {
  set_time_limit(120s)
  tab = open_game()
  visit_pool(tab, "Close Enough")
  shoot(tab, 7, 18, 90)
  shoot(tab, 3, -25, 90)
  dive(tab)
  tab.click("Hint")
  expect headline(tab) == ["Try the ringed beetle"]
  expect readings(tab) == ["19 cm left", "25° left", "82%"]
  shoot(tab, -19, 20, 82)
  expect ending(tab)[0] == "3 stars"
}

test "when nothing can be won, a hint says so, leaves the aim alone and suggests starting over" {
  set_time_limit(120s)

  // Eating both moths brings Pip back to the middle, between the beetles.
  tab = open_game()
  visit_pool(tab, "To and Fro")
  shoot(tab, -8, -26, 60)
  shoot(tab, 6, 29, 60)
  dive(tab)
  tab.click("Hint")
  expect tally(tab)[0] == "You 2" and headline(tab) == ["No winning shot was found"]
  expect tab.is_visible("There's no way to win an insect with your next spit. Try Start over.")
  expect readings(tab) == ["6 cm right", "29° right", "60%"]
  tab.click("Start over")
  expect headline(tab).is_empty()
}

test "a hint that couldn't try every shot doesn't say that there's no way" {
  set_time_limit(120s)
  tab = open_game()
  visit_pool(tab, "The Procession")
  shoot(tab, 20, -49, 83)
  shoot(tab, 10, -30, 20)
  shoot(tab, -45, 43, 90)
  dive(tab)
  tab.click("Hint")
  expect headline(tab) == ["No winning shot was found"]
  expect tab.texts(css(".note p"))[0]
    == "There were too many shots to try, so a finer shot may still win. Or try Start over."
  expect readings(tab) == ["45 cm left", "43° right", "90%"]
}

test "in the first evening no rival creeps" {
  set_time_limit(120s)
  tab = open_game()
  visit_pool(tab, "Lanterns")
  shoot(tab, -38, 0, 100)
  expect tab.is_visible("Your push of 147 broke its grip of 40, and the race was on.")
  expect headline(tab) == ["You ate the firefly"] and race(tab)[..2] == ["You", "1.073 s"]
  dive(tab)
  expect description(tab)
    .ends_with("Duchess: 48 cm left. Pip: 56 cm right. Moss: 6 cm right. Sly: 23 cm left.")
}
