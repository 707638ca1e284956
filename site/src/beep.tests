import test_tabs { css, open_tab }
import ./visits { Silence, open_with, press_each }

with test_tabs, Beep = Silence {}

test "each recording has one beep, as its clock starts" {
  set_time_limit(120s)
  tab = open_with("Ana:\nuno\ndos\ntres\ncuatro")
  other = open_tab("/")
  other.click("Booth")
  tab.click("Booth")
  for recording in 1..=2 {
    expect Beep.play.calls.size == recording - 1
    tab.press("space")
    expect Beep.play.calls.size == recording
    expect tab.texts(css(".on-air")) == ["Recording {recording} · 0:00"]

    press_each(tab, "space space f r s p space")
    tab.reload()
    tab.click("End recording")
    expect Beep.play.calls.size == recording
  }
}

test "a window that hasn't yet heard of a recording doesn't put a second beep in it" {
  tab = open_with("Ana: uno")
  tab.click("Booth")
  started = `{"phase":"standby","recordings":[{"started_at":0}]}`
  tab.store(:unsent, "prompter-session", started, is_heard: false)
  tab.click("Beep and start the clock")
  expect tab.is_visible("Is the recorder still running?")
  expect Beep.play.calls.size == 0
}
