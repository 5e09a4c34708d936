// Steps that many page tests share. They work on the sample house.
import test_tabs { BrowserTab, css, open_tab, wait }

// Presses a button, and then takes a second, as a person would.
pub fn press(tab: BrowserTab, target: Str) {
  tab.click(target)
  wait(1s)
}

pub fn shown(tab: BrowserTab, selector: Str) -> Text { tab.texts(css(selector)).join(" | ") }

// Opens the page and lights the smoke, which has been burning for a second when this returns.
pub fn open_at_sealing() -> BrowserTab {
  tab = open_tab("/")
  for button in ["Start warming", "It's warm enough", "Smoke is lit"] { press(tab, button) }
  tab
}
