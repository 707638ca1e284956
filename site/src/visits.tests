// Steps that the page tests share.
import test_tabs { BrowserTab, open_tab }

pub fn open_with(script: Str) -> BrowserTab {
  tab = open_tab("/")
  tab.type("Lessons", script)
  tab
}
