import test_tabs { BrowserTab, TestColor, css, wait }
import ./player { open_game, shoot }

with test_tabs

// The canvas's color at a place in the world, which it shows from x = -700 and y = 780.
fn color_at(tab: BrowserTab, x: F64, y: F64) -> TestColor {
  scale = tab.bounding_box(css("canvas")).width / 1400.0
  tab.color_at(css("canvas"), (x + 700.0) * scale, (780.0 - y) * scale)
}

test "the sky is a fan while you aim, and fills the true scene after a spit" {
  tab = open_game()
  wait(1s)
  expect color_at(tab, -550.0, 170.0).r < 60
  shoot(tab, 0, 20, 50)
  expect color_at(tab, -550.0, 170.0).r > 180
}
