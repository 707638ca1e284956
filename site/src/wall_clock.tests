import clock { FakeClock }
import json
import test_tabs { BrowserTab, css, open_blank_tab, wait }
import ./beep { Beep }
import ./rules/session { Plan, Step }
import ./rules/settings { Settings }
import ./visits {
  Silence, open_booth, press_each, prompted, rows_under, saved_session, start_reading,
}

// Provided here, ComputerClock reads the test's Clock, whose jumps the page's own doesn't follow.
// That only moves at the end of each wait.
with test_tabs, Beep = Silence {}, Clock = FakeClock(), WallClock = ComputerClock {}

// "uno" was prompted a second after the beep and kept at two seconds, and "dos" is showing.
fn reading_dos() -> BrowserTab {
  tab = open_booth("Ana: uno\nAna: dos")
  start_reading(tab)
  press_each(tab, "space")
  tab
}

fn has_notice(tab: BrowserTab) -> Bool { tab.count(css(".alert"), showing: "clock") == 1 }

fn places(tab: BrowserTab) -> List<Text> {
  tab.click("Cut list")
  rows_under(tab, ["Take", "Recording", "In", "Out"])
}

test "a jump of the clock ends the recording, and reading goes on after a new beep" {
  set_time_limit(120s)
  tab = reading_dos()
  Clock.jump_after(0s, each(10s, -10s))
  wait(1s)
  expect prompted(tab) == "" and tab.is_visible("Start your recorder") and has_notice(tab)
  expect places(tab) == ["1 1 0:00:01.00 0:00:02.00", "– – – –"]

  start_reading(tab)
  press_each(tab, "space")
  expect places(tab) == ["1 1 0:00:01.00 0:00:02.00", "2 2 0:00:01.00 0:00:02.00"]
}

// These leave the booth standing by, on a pair's first word, on its second, and resting.
const lead_ins: List<Text> = ["", "space", "space space", "space space f"]

test "in any phase, no key logs a take after a jump of over a second, however soon it comes" {
  set_time_limit(120s)
  jump = each(1001ms, -1001ms, 24h, -24h)
  tab = open_booth("Ana: a | b")
  tab.store(:unsent, "prompter-settings", `{"syllables_between_rests":2}`)
  for lead_in in lead_ins {
    for key in ["space", "f", "s", "x"] {
      tab.store(:unsent, "prompter-session", none)
      press_each(tab, "space {lead_in}")
      wait(2s)
      log = saved_session(tab).log

      Clock.jump_after(0s, jump)
      tab.press(key)
      wait(250ms)
      expect saved_session(tab).log == log and saved_session(tab).phase == :stopped
      expect has_notice(tab)
      tab.click("Dismiss")
    }
  }
}

test "a page that opens on a beep, a take or a prompt in the future ends that recording" {
  (keys, jump) = each(("", -1ms), ("space space", -1ms), ("x space", -1001ms))
  tab = open_booth("Ana: uno\nAna: dos")
  press_each(tab, "space {keys}")
  log = saved_session(tab).log
  tab.close()

  Clock.jump_after(0s, jump)
  later = open_booth("Ana: uno\nAna: dos")
  expect later.is_visible("Start your recorder") and has_notice(later)
  expect saved_session(later).log == log
}

test "a reload, a hidden window, or a jump of just a second ends no recording" {
  tab = reading_dos()
  tab.reload()
  tab.hide()
  for jump in [-1s, 1s, 1s, 1s] {
    Clock.jump_after(0s, jump)
    wait(2s)
  }

  tab.show()
  expect prompted(tab) == "dos" and not has_notice(tab)
}

test "a change of time zone ends no recording" {
  set_time_limit(120s)
  reading_dos().close()
  tab = open_blank_tab()
  tab.set_time_zone(each("Asia/Tokyo", "America/Lima"))
  tab.visit("/")
  tab.click("Booth")
  press_each(tab, "space")
  expect not has_notice(tab) and places(tab)[1] == "2 1 0:00:02.00 0:00:03.00"
}

test "the notice says why, and stays in every window until it's dismissed" {
  tab = reading_dos()
  other = open_booth("Ana: uno\nAna: dos")
  Clock.jump_after(0s, -10s)
  press_each(tab, "space")
  wait(1m)
  tab.reload()
  wait(250ms)
  for window in [tab, other] {
    expect window.has_text(css(".alert"), "Recording 1 was ended because the computer’s clock")
    expect window.has_text(css(".alert"), "sound a new beep")
    expect window.texts(css(".on-air")) == ["Recording 2 · 1:00"]
  }

  other.click("Dismiss")
  expect not has_notice(tab) and not has_notice(other)
}

test "a window that looks late doesn't end the next recording for the same jump" {
  tab = reading_dos()
  Clock.jump_after(0s, each(10s, -10s))
  var session = saved_session(tab)
  for step in [Step.stop, :start] {
    session.apply(step, Plan { order: [], settings: Settings {} }, Clock.now().ms())
  }

  tab.store(:unsent, "prompter-session", json.encode(session), is_heard: each(true, false))
  wait(1s)
  expect saved_session(tab) == session and not has_notice(tab)
}

test "a session from the future is ended even if it comes back after the page has opened" {
  tab = reading_dos()
  lost = tab.stored(:unsent, "prompter-session")
  tab.store(:unsent, "prompter-session", none)
  Clock.jump_after(0s, -10s)
  tab.reload()
  tab.store(:unsent, "prompter-session", lost)
  expect has_notice(tab) and tab.is_visible("Start your recorder")
}
