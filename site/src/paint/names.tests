import test_tabs { BrowserTab, TestColor }
import ../pixels { colors_at }
import ../player { open_game, set_aim, visit_pool }

fn lefts(wanted: [Int]) -> List<Int> {
  spread(wanted.map(left => Span { left, width: 100 })).map(span => span.left)
}

test lefts {
  []                   => []
  [-700, -300, -200]   => [-700, -300, -200]
  [-400, 0, 0]         => [-400, -50, 50]
  [0, 0, 0]            => [-100, 0, 100]
  [600, 600, 600, 600] => [300, 400, 500, 600]
  [-700, -700, 300]    => [-700, -600, 300]
}

type Left = Int where -700 <= it <= 700
type Width = Int where 40 <= it <= 350

test "four names that fit in a row are on the canvas and apart, wherever their fish are" (
  a: (Left, Width),
  b: (Left, Width),
  c: (Left, Width),
  d: (Left, Width),
) {
  var edge = -700
  for span in spread([a, b, c, d].sorted().map(((left, width)) => Span { left, width })) {
    expect span.left >= edge
    edge = span.left + span.width
  }

  expect edge <= 700
}

// Where a color first and last shows, along a line through the names.
fn writing(tab: BrowserTab, color: TestColor, from: Int, y: F64) -> (Int, Int) {
  row = colors_at(tab, List.filled_by((700 - from) / 2, i => at(F64(from + i * 2), y)))
  first = row.find(color) else panic("it isn't written")
  last = row.find_last_where(it => it == color) else panic("it isn't written")
  (from + first * 2, from + last * 2)
}

test "on a phone, Pip and Sly can both be read from the right of Lanterns" with test_tabs {
  set_time_limit(120s)
  tab = open_game()
  tab.resize(320, 568, pixel_ratio: 2.0)
  visit_pool(tab, "Lanterns")
  set_aim(tab, 48, 0, 50)

  // Three letters that are 44 mm high take 50 mm or more in any font.
  pip = writing(tab, pixels.pip_orange, 400, -84.0)
  sly = writing(tab, TestColor { r: 111, g: 211, b: 255, a: 255 }, 400, -102.0)
  expect pip.1 - pip.0 >= 50 and sly.1 - sly.0 >= 50 and sly.0 - pip.1 >= 30
}
