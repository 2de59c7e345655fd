// Insects that brace and rivals that creep, as they're played in The Watchers.
import test_tabs { BrowserTab, css }
import ./pixels { color_at, gold }
import ./player {
  description, dive, ending, headline, open_pool, race, set_aim, shoot, tally, total,
}

with test_tabs

const first_posts = "Moss: 30 cm left. Pip: 40 cm right."

fn posts(tab: BrowserTab) -> Text { "Moss:{description(tab).cut_text("Moss:").1 else ""}" }

// What the description says of each insect, but for where it looks to be.
fn insects_from(tab: BrowserTab, position: Int) -> List<Text> {
  set_aim(tab, position, 0, 50)
  description(tab).split_text(" A ").list()[1..].map(it => it.cut_text(" looks").0)
}

test "the description tells ordinary, wary and braced insects apart as you swim" {
  tab = open_pool("The Watchers")
  (fly, moth) = ("braced fly with a grip of 200", "moth with a grip of 20")
  cricket = "braced cricket with a grip of 200"
  expect insects_from(tab, -20) == [fly, moth, "wary cricket with a grip of 60"]
  expect insects_from(tab, -1) == [fly, moth, cricket]
  expect insects_from(tab, 0) == ["wary fly with a grip of 30", moth, cricket]
}

test "a braced insect wastes a spit, and no rival moves" {
  tab = open_pool("The Watchers")
  expect tally(tab) == ["You 0", "Moss 0", "Pip 0", "7 spits left"] and posts(tab) == first_posts
  shoot(tab, -20, 0, 100)
  expect headline(tab) == ["The fly held on"]
  expect tab.is_visible(
    "It saw you and braced. Your push of 150 didn't exceed its grip of 200. No push can, so swim"
      + " further to one side."
  )

  dive(tab)
  expect tally(tab) == ["You 0", "Moss 0", "Pip 0", "6 spits left"] and posts(tab) == first_posts
}

test "a centimeter further off the same shot wins, though you dash under the fly's leaf" {
  set_time_limit(120s)
  tab = open_pool("The Watchers")
  shoot(tab, -1, -23, 50)
  expect tab.has_text(css(".note"), "It saw you and braced. Your push of 73 didn't")
  shoot(tab, 0, -23, 50)
  expect headline(tab) == ["You ate the fly"]
  expect race(tab) == ["You", "2.016 s", "Moss", "2.471 s", "Pip", "4.370 s"]
  dive(tab)
  expect posts(tab) == "Moss: 39.1 cm left. Pip: 25 cm right."
}

test "a shot at the fly's image misses, and no rival moves" {
  tab = open_pool("The Watchers")
  shoot(tab, 0, -19, 50)
  expect headline(tab) == ["A miss"] and tab.has_text(css(".note"), "The fly looked 19° left")
  dive(tab)
  expect posts(tab) == first_posts
}

test "cricket, moth and fly earn three stars, which are there after a reload" {
  set_time_limit(120s)
  tab = open_pool("The Watchers")
  shoot(tab, 39, -26, 50)
  expect headline(tab) == ["You ate the cricket"]
  expect race(tab)[..4] == ["You", "1.858 s", "Pip", "2.101 s"]
  shoot(tab, 0, 0, 50)
  expect headline(tab) == ["You ate the moth"]
  expect race(tab)[..4] == ["You", "1.073 s", "Pip", "1.634 s"]
  shoot(tab, 0, -23, 50)
  expect headline(tab) == ["You ate the fly"]
  expect race(tab)[..4] == ["You", "2.016 s", "Pip", "2.824 s"]
  expect ending(tab)[0] == "3 stars"
  tab.reload()
  expect total(tab) == ["3 of 45 stars"]
}

test "the same shots in another order draw Pip near enough to steal the moth" {
  set_time_limit(120s)
  tab = open_pool("The Watchers")
  shoot(tab, 39, -26, 50)
  shoot(tab, 0, -23, 50)
  dive(tab)
  expect tally(tab)[0] == "You 2" and posts(tab) == "Moss: 30 cm left. Pip: 10 cm right."
  shoot(tab, 0, 0, 50)
  expect headline(tab) == ["Pip stole the moth"]
  expect race(tab)[..4] == ["Pip", "1.014 s", "You", "1.073 s"] and ending(tab)[0] == "1 star"
  tab.click("Start over")
  expect posts(tab) == first_posts
}

test "rivals creep after a theft too, and starting over puts them back" {
  set_time_limit(120s)
  tab = open_pool("The Watchers")
  shoot(tab, -3, 27, 50)
  expect headline(tab) == ["Pip stole the cricket"] and race(tab)[..2] == ["Pip", "0.983 s"]
  dive(tab)
  expect posts(tab) == "Moss: 15 cm left. Pip: 31 cm right."
  tab.click("Start over")
  expect posts(tab) == first_posts
}

test "the line along the surface is the race's until you dive, and then goes by the new posts" {
  set_time_limit(120s)

  // From the middle you need 1.28 s to reach x = 130. Pip needs 1.73 s from 40 cm right, and 1.08 s
  // from 25 cm right.
  tab = open_pool("The Watchers")
  shoot(tab, 0, -23, 50)
  expect color_at(tab, 130.0, -5.5) == gold
  dive(tab)
  expect color_at(tab, 130.0, -5.5) == pixels.pip_orange
}
