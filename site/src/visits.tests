// Steps that the page tests share.
import test_tabs { BrowserTab, css, open_tab, wait }

pub fn open_with(script: Str) -> BrowserTab {
  tab = open_tab("/")
  tab.type("Lessons", script)
  tab
}

// Beeps, and shows the first prompt a second later.
pub fn start_reading(tab: BrowserTab) {
  tab.click("Booth")
  tab.press("space")
  press_each(tab, "space")
}

// Waits a second before each key.
pub fn press_each(tab: BrowserTab, keys: Str) {
  for key in keys.words() {
    wait(1s)
    tab.press(key)
  }
}

pub fn prompted(tab: BrowserTab) -> Text {
  tab.texts(css(".words [aria-current=true]")).join(" and ")
}

// The cut list's Take column.
pub fn take_numbers(tab: BrowserTab) -> Text {
  tab.texts(css("tbody tr > :nth-child(6)")).join(" ")
}
