// What the page tests do again and again.
import test_tabs { BrowserTab, becomes_true, css, open_tab }

// Every frame has to be painted, so the tests have few of them.
pub fn open_game() -> BrowserTab {
  tab = open_tab("/")
  tab.set_frame_rate(4)
  tab
}

pub fn open_pool(name: Str) -> BrowserTab {
  tab = open_game()
  visit_pool(tab, name)
  tab
}

pub fn set_aim(tab: BrowserTab, position: Int, angle: Int, strength: Int) {
  tab.type("Position", "{position}")
  tab.type("Angle", "{angle}")
  tab.type("Strength", "{strength}")
}

pub fn wait_for_turn(tab: BrowserTab) {
  expect becomes_true(15s, () => tab.attribute(css("#go"), "aria-disabled") != "true")
}

pub fn dive(tab: BrowserTab) {
  tab.click("Dive again")
  wait_for_turn(tab)
}

// Takes a shot, and watches it to its end.
pub fn shoot(tab: BrowserTab, position: Int, angle: Int, strength: Int) {
  if tab.is_visible("Dive again") { dive(tab) }
  set_aim(tab, position, angle, strength)
  tab.click("Spit")
  wait_for_turn(tab)
}

pub fn tally(tab: BrowserTab) -> List<Text> { tab.texts(css(".tally li, .spits")) }

// The headline of the report or the hint.
pub fn headline(tab: BrowserTab) -> List<Text> { tab.texts(css(".note h3:not(.reminder h3)")) }

// The report's race, as each fish's name and then its time.
pub fn race(tab: BrowserTab) -> List<Text> { tab.texts(css(".race span:not(.bar)")) }

pub fn readings(tab: BrowserTab) -> List<Text> { tab.texts(css(".reading")) }

pub fn position_of(tab: BrowserTab) -> Int {
  tab.value("Position").to_int() else panic("the slider has no number")
}

pub fn pool_name(tab: BrowserTab) -> List<Text> { tab.texts(css("#pool-name")) }

pub fn description(tab: BrowserTab) -> Text { tab.attribute(css("canvas"), "aria-label") else "" }

pub fn ending(tab: BrowserTab) -> List<Text> {
  [tab.attribute(css(".ending .stars"), "aria-label") else ""]
    + tab.texts(css(".ending :is(h3, p)"))
}

pub fn total(tab: BrowserTab) -> List<Text> {
  tab.click("Pools")
  texts = tab.texts(css(".total"))
  tab.click("Close")
  texts
}

pub fn visit_pool(tab: BrowserTab, name: Str) {
  tab.click("Pools")
  tab.click(css(".pools button", showing: name))
}

// Shoots straight up from under each insect of the first pool.
pub fn clear_first_pool(tab: BrowserTab) {
  for position in [-31, 4, 33] { shoot(tab, position, 0, 30) }
}
