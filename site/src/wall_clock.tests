import clock { FakeClock }
import test_tabs { BrowserTab, css, wait }
import ./beep { Beep }
import ./visits { Silence, open_booth, press_each, prompted, start_reading }

// Provided here, ComputerClock reads the test's Clock, whose jumps the page's own doesn't follow.
with test_tabs, Beep = Silence {}, Clock = FakeClock(), WallClock = ComputerClock {}

// "uno" was prompted a second after the beep and kept at two seconds, and "dos" is showing.
fn reading_dos() -> BrowserTab {
  tab = open_booth("Ana: uno\nAna: dos")
  start_reading(tab)
  press_each(tab, "space")
  tab
}

fn has_notice(tab: BrowserTab) -> Bool { tab.count(css(".alert"), showing: "clock") == 1 }

// The cut list's Take, Recording, In and Out.
fn places(tab: BrowserTab) -> List<Text> {
  tab.click("Cut list")
  tab.texts(css("tbody tr > :nth-child(n+6):nth-child(-n+9)")).chunks(4).map(row => row.join(" "))
}

test "a jump of the clock ends the recording, and reading goes on after a new beep" {
  set_time_limit(120s)
  tab = reading_dos()
  Clock.jump_after(0s, each(10s, -10s))
  wait(1s)
  expect prompted(tab) == "" and tab.is_visible("Start your recorder") and has_notice(tab)
  expect places(tab) == ["1 1 0:00:01.00 0:00:02.00", "– – – –"]

  start_reading(tab)
  press_each(tab, "space")
  expect places(tab) == ["1 1 0:00:01.00 0:00:02.00", "2 2 0:00:01.00 0:00:02.00"]
}
