import test_tabs { BrowserTab, TestColor, wait }
import ../pixels { colors_at }
import ../player { headline, open_game, shoot }
import ../rules/jet { Aim }
import ../rules/samples { fall_of, first_shot, pool_named }

with test_tabs

// The colors along a line through the words that rise over a splash.
fn row_over_splash(tab: BrowserTab, aim: Aim) -> List<TestColor> {
  fall = fall_of(first_shot(pool_named("First Bite"), aim))
  wait(500ms)
  colors_at(tab, List.filled_by(51, i => at(F64(fall.splash + (i - 25) * 4), 95.0)))
}

// The tag is darker than the shore behind it, so this is how many millimeters wide it is.
fn tag_width(row: [TestColor]) -> Int {
  first = row.find_where(color => color.g < 120) else return 0
  last = row.find_last_where(color => color.g < 120) else return 0
  (last - first) * 4
}

// The words can't be read back, but "Stolen!" is the longer in any font.
test "your catch gets a short gold word, and a rival's gets a longer one in that rival's color" {
  set_time_limit(120s)
  tab = open_game()
  shoot(tab, -31, 0, 30)
  expect headline(tab) == ["You ate the fly"]
  gulp = row_over_splash(tab, Aim { position: -31, strength: 30 })
  shoot(tab, -48, 42, 30)
  expect headline(tab) == ["Moss stole the moth"]
  stolen = row_over_splash(tab, Aim { position: -48, angle: 42, strength: 30 })

  expect 60 < tag_width(gulp) < tag_width(stolen)
  expect gulp.has(pixels.gold) and not gulp.has(pixels.moss_green)
  expect stolen.has(pixels.moss_green) and not stolen.has(pixels.gold)
}

test "red dots are left along the way that the insect fell" {
  // The fly is knocked straight up from a height of 300 mm, and the dots are 16 mm apart.
  tab = open_game()
  shoot(tab, -31, 0, 30)
  column = List.filled_by(16, i => at(-310.0, 305.0 + F64(i)))
  expect colors_at(tab, column).any(color => color.r > 200 and color.g < 100)
}
