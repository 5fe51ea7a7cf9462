// Steps and questions that the page tests share.
import test_tabs { BrowserTab, css }

pub fn take_aim(tab: BrowserTab, angle: Int, power: Int) {
  tab.type(css("input[aria-label=Angle]"), "{angle}")
  tab.type(css("input[aria-label=Power]"), "{power}")
}

// Makes a throw, and skips to its end.
pub fn throw_at(tab: BrowserTab, angle: Int, power: Int) {
  take_aim(tab, angle, power)
  tab.click("Spring!")
  tab.click("Skip")
}

pub fn text_of(tab: BrowserTab, selector: Str) -> Text { tab.texts(css(selector)).join(" | ") }
