import test_tabs { BrowserTab }
import ../pixels { writing }
import ../player { dive, open_game, set_aim, shoot, visit_pool }

test "the prompts say where to drag, in fewer words on the smallest canvas" {
  expect aim_words == "Drag up here to aim"
  expect swim_words(text_height(320)) == "Drag down here to swim"
  expect swim_words(text_height(192)) == "Drag to swim"
}

// Whether the prompts to aim and to swim are written, in gold. This looks to the left of the arrow
// and of your fish, which are gold too.
fn prompts_shown(tab: BrowserTab) -> List<Bool> {
  [230.0, -130.0].map(y => writing(tab, pixels.gold, -400, -60, y) is not none)
}

test "only First Bite has prompts, at the first aim and before the first spit" with test_tabs {
  set_time_limit(120s)
  tab = open_game()
  tab.resize(360, 740, pixel_ratio: 2.0)
  expect prompts_shown(tab) == [true, true]
  set_aim(tab, 0, 1, 50)
  expect prompts_shown(tab) == [false, false]
  set_aim(tab, 0, 0, 50)
  expect prompts_shown(tab) == [true, true]
  shoot(tab, 0, 0, 50)
  dive(tab)
  expect prompts_shown(tab) == [false, false]
  visit_pool(tab, "The Low Bough")
  expect prompts_shown(tab) == [false, false]
}

// The words can't be read back, but in any font 12 letters are under 9 times as wide as they're
// high, and 22 are over.
test "on a tiny screen, the prompt to swim is a short one" with test_tabs {
  set_time_limit(120s)
  (width, height, letter_height, is_short) = each((320, 240, 70, true), (360, 740, 39, false))
  tab = open_game()
  tab.resize(width, height, pixel_ratio: 2.0)
  (first, last) = writing(tab, pixels.gold, -700, -60, -130.0) else panic("it isn't written")
  expect (last - first < letter_height * 9) == is_short
}
