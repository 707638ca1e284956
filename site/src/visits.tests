// Steps that the page tests share.
import json
import test_tabs { BrowserTab, css, open_blank_tab, open_tab, wait }
import ./beep { Beep }
import ./rules/session { Session }

// The real tone needs Chromium.
pub shared data Silence {}

pub Silence is Beep {
  fn play(self) {}
}

pub fn open_with(script: Str) -> BrowserTab {
  tab = open_tab("/")
  tab.type("Lessons", script)
  tab
}

// This never draws the script's editor, which needs Chromium, so it suits a test with many runs.
pub fn open_booth(script: Str) -> BrowserTab {
  tab = open_blank_tab()
  tab.store(:tab, "prompter-screen", `"booth"`)
  tab.visit("/")
  tab.store(:unsent, "prompter-script", json.quote(script))
  tab
}

// Beeps, and shows the first prompt a second later.
pub fn start_reading(tab: BrowserTab) {
  tab.click("Booth")
  tab.press("space")
  press_each(tab, "space")
}

// Waits a second before each key.
pub fn press_each(tab: BrowserTab, keys: Str) {
  for key in keys.words() {
    wait(1s)
    tab.press(key)
  }
}

pub fn prompted(tab: BrowserTab) -> Text {
  tab.texts(css(".words [aria-current=true]")).join(" and ")
}

// All that's saved of the course.
pub fn saves_of(tab: BrowserTab) -> Map<Text, Text> {
  Map.of(tab.stored_keys(:unsent), key => (key, tab.stored(:unsent, key) else panic("it's listed")))
}

pub fn saved_text(tab: BrowserTab) -> Text {
  tab.stored(:unsent, "prompter-session") else panic("nothing is saved")
}

// As the booth last saved it, without the edits that are waiting.
pub fn saved_session(tab: BrowserTab) -> Session { json.decode<Session>(saved_text(tab)) }

// The cut list's cells under this heading.
pub fn column(tab: BrowserTab, heading: Str) -> List<Text> {
  at = tab.texts(css("thead th")).find(heading) else panic("no column has that heading")
  tab.texts(css("tbody tr > :nth-child({at + 1})"))
}

// Each row of the cut list, with just its cells under these headings.
pub fn rows_under(tab: BrowserTab, headings: [Str], between: Str = " ") -> List<Text> {
  columns = headings.map(heading => column(tab, heading))
  List.filled_by(columns[0].size, row => columns.map(cells => cells[row]).join(between))
}

pub fn take_numbers(tab: BrowserTab) -> Text { column(tab, "Take").join(" ") }
