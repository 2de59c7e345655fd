import test_tabs { css, open_tab, wait }

test "the sky is a fan in the fish's view, and fills the true scene" with test_tabs {
  tab = open_tab("/")
  wait(50ms)
  expect tab.color_at(css("canvas"), 100.0, 450.0).r < 60
  tab.type("Distortion", "0")
  wait(50ms)
  expect tab.color_at(css("canvas"), 100.0, 450.0).r > 180
}
