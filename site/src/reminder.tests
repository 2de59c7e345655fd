// The reminder of the last shot, which the panel has while you aim.
import random
import test_tabs { BrowserTab, css, wait }
import ./pixels { image_of }
import ./player {
  description, dive, headline, open_pool, position_of, readings, set_aim, shoot, visit_pool,
  wait_for_turn,
}
import ./rules/jet { Aim }
import ./rules/pool { Pool }
import ./rules/pools
import ./rules/samples { random_aim }
import ./rules/vector { at }
import ./rules/wording

with test_tabs

fn reminder(tab: BrowserTab) -> List<Text> { tab.texts(css(".reminder :is(h3, p, li)")) }

fn after_dive(pool: Str, position: Int, angle: Int, strength: Int) -> BrowserTab {
  tab = open_pool(pool)
  expect reminder(tab).is_empty()
  shoot(tab, position, angle, strength)
  dive(tab)
  tab
}

const beetle_held: List<Text> = [
  "Last shot",
  "33 cm left, straight up, 50%",
  "The beetle held on. Your push of 80 didn't exceed its grip of 110. Spit harder, or from nearer.",
]

const cricket_stolen: List<Text> = [
  "Last shot",
  "3 cm left, 27° right, 50%",
  "Pip stole the cricket. Your push of 75 broke its grip of 60, and the race was on.",
  "Pip 0.983 s",
  "You 1.866 s",
]

test "the reminder gives the aim and the report, and the advice and the speeds follow it" {
  set_time_limit(120s)
  tab = after_dive("Hard Shells", -33, 0, 50)
  expect reminder(tab) == beetle_held
  expect tab.texts(css(".reminder + p"))
    == ["A beetle holds on tight, and your jet weakens as it goes. Get close and spit hard."]
  expect tab.texts(css(".reminder ~ .speeds b")) == ["You", "Moss", "Pip"]
}

test "it doesn't change as you aim, or open a dialog" {
  set_time_limit(120s)
  tab = after_dive("Hard Shells", -33, 0, 50)
  set_aim(tab, 10, -20, 90)
  tab.click("How to play")
  tab.click("Back to the water")
  tab.click("Pools")
  tab.click("Close")
  expect readings(tab) == ["10 cm right", "20° left", "90%"] and reminder(tab) == beetle_held
}

test "a spit removes it, and the next dive brings the new shot's at once" {
  set_time_limit(120s)
  tab = after_dive("Hard Shells", -33, 0, 50)
  set_aim(tab, -33, 0, 100)
  tab.click("Spit")
  expect reminder(tab).is_empty()
  wait(1s)
  expect reminder(tab).is_empty() and headline(tab).is_empty()
  wait_for_turn(tab)
  expect reminder(tab).is_empty() and headline(tab) == ["You ate the beetle"]
  expect tab.texts(css(".race .number")) == ["1.073 s", "2.369 s", "4.312 s"]
  tab.click("Dive again")
  expect reminder(tab) == [
    "Last shot",
    "33 cm left, straight up, 100%",
    "You ate the beetle. Your push of 160 broke its grip of 110, and the race was on.",
    "You 1.073 s",
    "Moss 2.369 s",
  ]
}

test "it keeps the grip of a braced insect, after you've swum out of its sight" {
  set_time_limit(120s)
  tab = after_dive("The Watchers", -20, 0, 100)
  tab.type("Position", "0")
  expect description(tab).contains("wary fly with a grip of 30")
  expect reminder(tab) == [
    "Last shot",
    "20 cm left, straight up, 100%",
    "The fly held on. It saw you and braced. Your push of 150 didn't exceed its grip of 200."
      + " No push can, so swim further to one side.",
  ]
}

test "it keeps the times of a race after the rivals have crept, and follows a hint" {
  set_time_limit(120s)
  tab = after_dive("The Watchers", -3, 27, 50)
  expect description(tab).ends_with("Pip: 31 cm right.") and reminder(tab) == cricket_stolen
  tab.click("Hint")
  expect tab.texts(css(".note h3")) == ["Try the ringed moth", "Last shot"]
  expect readings(tab)[0] != "3 cm left" and reminder(tab) == cricket_stolen
}

test "a fresh supper has none" {
  set_time_limit(120s)
  tab = after_dive("The Watchers", -3, 27, 50)
  expect reminder(tab) == cricket_stolen
  match each("start over", "another pool", "reload") {
    "start over" => tab.click("Start over")
    "another pool" => visit_pool(tab, "Lanterns")
    else => tab.reload()
  }

  expect reminder(tab).is_empty()
}

test "it follows each miss but the one that ends the supper, and Try again has none" {
  set_time_limit(120s)
  tab = after_dive("Hard Shells", 48, 0, 100)
  for strength in 95..99 {
    shoot(tab, 48, 0, strength)
    said = tab.texts(css(".note p"))[0].cut_text(", but it was").0 + "."
    dive(tab)
    expect reminder(tab) == ["Last shot", "48 cm right, straight up, {strength}%", "A miss. {said}"]
  }

  shoot(tab, 48, 0, 100)
  expect reminder(tab).is_empty()
  tab.click("Try again")
  expect reminder(tab).is_empty()
}

test "it says when the wood was in the way" {
  set_time_limit(120s)
  tab = after_dive("The Low Bough", -30, 0, 80)
  expect reminder(tab)[2].starts_with("The wood was in the way. Swim to where you have a clear")
}

test "it says where a missed insect looked, and only the report says where it was" {
  set_time_limit(120s)
  tab = open_pool("The Watchers")
  shoot(tab, 0, -19, 50)
  expect tab.has_text(css(".note"), "The fly looked 19° left, but it was 24° left.")
  dive(tab)
  if each(false, true) { tab.click("Hint") }
  expect reminder(tab) == [
    "Last shot",
    "middle, 19° left, 50%",
    "A miss. The jet passed 1 cm to the right of the fly. The fly looked 19° left.",
  ]

  expect not tab.screen().contains("24° left")
}

test "nor does it give the true angle when wood stops the jet, or say that a look was true" {
  set_time_limit(120s)
  blocked = "The wood was in the way. Swim to where you have a clear line."
  tab = after_dive("The Low Bough", -45, 18, 80)
  expect reminder(tab)[2] == "{blocked} The fly looked 13° right."
  shoot(tab, -30, 0, 80)
  expect tab.has_text(css(".note"), "The fly was straight up, just as it looked.")
  dive(tab)
  expect reminder(tab)[2] == "{blocked} The fly looked straight up."
}

// Where a pool's insects look to be from `position`, by the tests' own optics. Those are a hair
// less exact than the game's, so an angle that's on the half degree is rounded both ways.
fn looks_from(position: Int, pool: Pool) -> List<Text> {
  pool.perches.flat_map(perch => {
    lean = (image_of(perch.place(), position) - at(F64(position) * 10.0, -90.0)).lean()
    [lean - 0.01, lean + 0.01].map(it => wording.angle_words(it.round().to_int_clamped(-90, 90)))
  })
}

// All that's shown or read aloud, but for your own aim and where the insects look or looked to be.
fn other_words(tab: BrowserTab, pool: Pool, taken: Aim) -> Text {
  var words = tab.screen().replace(wording.aim_words(taken), "")
  words = words.replace("Angle{wording.angle_words(taken.angle)}", "")
  position = position_of(tab)
  for look in looks_from(position, pool) { words = words.replace("looks {look}.", "") }
  for look in looks_from(taken.position, pool) { words = words.replace("looked {look}.", "") }
  words
}

test "after a random shot in each pool, the only angles given are yours and those that you saw" {
  set_time_limit(120s)
  number = each(0..pools.all.size)
  pool = pools.all[number]
  var rng = random.new(number)
  aim = random_aim(edit rng)
  tab = after_dive(pool.name, aim.position, aim.angle, aim.strength)
  for is_hinted in [false, true] {
    if is_hinted { tab.click("Hint") }
    words = other_words(tab, pool, aim)
    expect words.contains("Last shot")
    expect ["°", "straight up", "looked"].filter(it => words.contains(it)) == []
  }
}

test "of a race between five, it gives the first two" {
  set_time_limit(120s)
  expect reminder(after_dive("Lanterns", -38, 0, 100)) == [
    "Last shot",
    "38 cm left, straight up, 100%",
    "You ate the firefly. Your push of 147 broke its grip of 40, and the race was on.",
    "You 1.073 s",
    "Sly 1.174 s",
  ]
}
