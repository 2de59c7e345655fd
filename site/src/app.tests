import test_tabs { css, open_tab, wait }

with test_tabs

test "the sky is a fan while you aim, and fills the true scene after a spit" {
  tab = open_tab("/")
  tab.set_frame_rate(5)
  wait(1s)
  expect tab.color_at(css("canvas"), 100.0, 450.0).r < 60
  tab.click("Spit")
  wait(2s)
  expect tab.color_at(css("canvas"), 100.0, 450.0).r > 180
}
