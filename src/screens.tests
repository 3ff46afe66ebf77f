// What several files' scenes type on the page, or expect to read there.
import test_tabs { BrowserTab, css }

pub const outdated = "Nothing was changed, since the preview was out of date. Check the new one."
pub const oak_held_again = "Oak's lesson 1 started today, 12:00–13:00, and will be held again."

// Fills in the vacation form, and presses one of its buttons.
pub fn press_for(tab: BrowserTab, button: Str, first_day: Str, last_day: Str = "") {
  tab.type("First day", first_day)
  tab.type("Last day (optional)", last_day)
  tab.click(button)
}

// What the vacation form says that a press did.
pub fn report(tab: BrowserTab) -> List<Text> { tab.texts(css(".vacation :is(h3, li)")) }
