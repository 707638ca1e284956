import test_tabs { css, open_tab }
import ./visits { press_each, start_reading }

with test_tabs

test "every screen fits a phone in the middle of a session" {
  tab = open_tab("/")
  tab.resize(360, 740)
  start_reading(tab)
  press_each(tab, "space f")
  for screen in Screen.all {
    tab.click(css("[role=tab]", text: screen.label))
    expect not tab.overflows_horizontally(css("html"))
  }
}

test "the page says so if its saved takes can't be read" {
  tab = open_tab("/")
  expect tab.count(css(".alert")) == 0
  tab.store(:unsent, "prompter-session", "damaged")
  expect tab.has_text(css(".alert"), "couldn’t be read")
}

test "nothing breaks when someone clicks about at random" {
  set_time_limit(120s)
  tab = open_tab("/")
  start_reading(tab)
  press_each(tab, "space f space space space")
  tab.run_random_steps(80)
}
