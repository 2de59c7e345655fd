import test_tabs { BrowserTab }
import ../pixels { colors_at, image_of, ring_round, writing }
import ../player { dive, open_game, open_pool, set_aim, shoot, visit_pool }

with test_tabs

test "the hint's ring is round the insect's image, and follows it as you swim" {
  set_time_limit(120s)
  fly = at(-300.0, 400.0)
  tab = open_pool("The Low Bough")
  tab.click("Hint")
  for position in [12, 40] {
    set_aim(tab, position, 0, 60)
    image = image_of(fly, position)
    expect colors_at(tab, ring_round(image)).all(color => color == pixels.gold)
    expect colors_at(tab, ring_round(fly)).all(color => color != pixels.gold)
  }
}

// Whether the prompts to aim and to swim are written, in gold. This looks to the left of the arrow
// and of your fish, which are gold too.
fn prompts_shown(tab: BrowserTab) -> List<Bool> {
  [230.0, -130.0].map(y => writing(tab, pixels.gold, -400, -60, y) is not none)
}

test "the prompts are there until you first aim or spit, and only in First Bite" {
  set_time_limit(120s)
  tab = open_game()
  tab.resize(360, 740, pixel_ratio: 2.0)
  expect prompts_shown(tab) == [true, true]
  set_aim(tab, 0, 1, 50)
  expect prompts_shown(tab) == [false, false]
  set_aim(tab, 0, 0, 50)
  expect prompts_shown(tab) == [true, true]
  shoot(tab, 0, 0, 50)
  dive(tab)
  expect prompts_shown(tab) == [false, false]
  visit_pool(tab, "The Low Bough")
  expect prompts_shown(tab) == [false, false]
}

// The words can't be read back, but in any font 12 letters are under 9 times as wide as they're
// high, and 22 are over.
test "on a tiny screen, the prompt to swim is a short one" {
  set_time_limit(120s)
  (width, height, letter_height, is_short) = each((320, 240, 70, true), (360, 740, 39, false))
  tab = open_game()
  tab.resize(width, height, pixel_ratio: 2.0)
  (first, last) = writing(tab, pixels.gold, -700, -60, -130.0) else panic("it isn't written")
  expect (last - first < letter_height * 9) == is_short
}
