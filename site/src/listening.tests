import json
import test_tabs { BrowserTab, css, open_blank_tab }
import ./beep { Beep }
import ./clip_visits {
  attach_file, correct_take, corrected_pair_with_file, noise_file, retaken_line_with_file,
  retaken_pair, retaken_pair_with_file, type_time,
}
import ./visits { Silence, saved_text, saves_of, take_numbers }

// Its sounds never end.
shared data EndlessPlayer {}

EndlessPlayer is Player {
  fn start(self, _excerpts: List<Excerpt>) {}

  fn stop(self) {}
}

with test_tabs, Beep = Silence {}, Player = EndlessPlayer {}

// The milliseconds that were last played, of a file of 16-bit mono at 8,000 Hz.
fn last_played() -> List<(Int, Int)> {
  excerpts = Player.start.calls.last()?.args.excerpts else []
  excerpts.map(it => ((it.from - 44) / 16, (it.to - 44) / 16))
}

fn stops(tab: BrowserTab) -> Int { tab.count(css("button", text: "Stop")) }

fn sounds_playing() -> Int { Player.start.calls.size - Player.stop.calls.size }

fn is_quiet(tab: BrowserTab) -> Bool { sounds_playing() == 0 and stops(tab) == 0 }

fn second_window(screen: Str) -> BrowserTab {
  window = open_blank_tab()
  window.store(:tab, "prompter-screen", json.quote(screen))
  window.visit("/")
  window
}

test "a chosen line plays its take, until it's stopped" {
  tab = retaken_pair_with_file()
  expect tab.count(css("tbody button", text: "Play")) == 5
  tab.click("Play line 2.2")
  expect last_played() == [(6000, 7000)] and stops(tab) == 1
  tab.click("Stop line 2.2")
  expect is_quiet(tab) and Player.start.calls.size == 1
}

test "a fluffed reading plays all its words, and no choice changes" {
  tab = retaken_pair_with_file()
  before = saves_of(tab)
  tab.click("Takes of line 1.2a")
  tab.click("Play take 2")
  expect last_played() == [(4000, 5000), (5000, 6000)]
  tab.click("Done")
  expect take_numbers(tab) == "1 4 5 1 4 –"
  expect saves_of(tab) == before
}

test "a beep in a second window stops the sound, and nothing plays until that recording ends" {
  tab = retaken_pair_with_file()
  actor = second_window("booth")
  tab.click("Takes of line 1.2a")
  tab.click("Play take 2")
  actor.press("space")
  expect is_quiet(tab) and tab.is_disabled("Play take 2") and tab.is_disabled("Play take 4")
  expect tab.texts(css(".obstacle"))[0] == "Nothing plays while a recording runs."
  tab.click("Done")
  expect tab.is_disabled("Play line 1.1")
    and tab.is_visible("Nothing plays while a recording runs.")

  actor.click("End recording")
  expect tab.is_enabled("Play line 1.1") and is_quiet(tab) and Player.start.calls.size == 1
}

test "a window that hasn't yet heard of a recording plays nothing" {
  tab = retaken_pair_with_file()
  saved = saved_text(tab)
  tab.store(:unsent, "prompter-session", saved.replace(`"stopped"`, `"standby"`), is_heard: false)
  tab.click("Play line 1.1")
  expect Player.start.calls.size == 0 and tab.is_disabled("Play line 1.1")
}

test "one thing plays at a time, even in two windows" {
  tab = retaken_pair_with_file()
  other = second_window("cuts")
  attach_file(other, "noise.wav", noise_file(10))
  tab.click("Play line 1.1")
  tab.click("Play line 2.1")
  expect sounds_playing() == 1 and stops(tab) == 1 and tab.is_visible("Stop line 2.1")
  other.click("Play line 1.2b")
  expect stops(other) == 1 and not tab.is_visible("Stop line 2.1") and sounds_playing() == 1
}

test "the sound stops when its button goes, as on leaving the Cut list" {
  tab = retaken_pair_with_file()
  tab.click("Play line 1.1")
  for button in each(["Booth", "Cut list"], ["Takes of line 1.2a", "Done"]) { tab.click(button) }
  expect is_quiet(tab)

  for button in ["Takes of line 1.2a", "Play take 2", "Done", "Takes of line 1.2a"] {
    tab.click(button)
  }

  expect is_quiet(tab) and Player.start.calls.size == 2
}

test "Play is unavailable, with the reason, just when the file lacks some of its sound" {
  tab = retaken_pair()
  expect tab.is_disabled("Play line 1.1") and tab.attribute("Play line 1.1", "title") == "No file"

  // This ends a sample before take 5 does, with the beep at 0.
  attach_file(tab, "short.wav", noise_file(10)[..44 + 2 * 47_999])
  expect tab.is_enabled("Play line 1.2a") and tab.is_disabled("Play line 1.2b")
  tab.click("Takes of line 1.2a")
  expect tab.is_enabled("Play take 2") and tab.is_disabled("Play take 4")
  expect tab.texts(css(".obstacle")) == ["File too short"]
}

test "every line that has a corrected take plays its new times" {
  tab = retaken_line_with_file()
  correct_take(tab, "1.1", 2, "5.4", "7,25")
  for line in ["1.1", "2.1"] {
    tab.click("Play line {line}")
    expect last_played() == [(5400, 7250)] and tab.is_visible("Stop line {line}")
  }
}

test "a reading plays its words' corrected takes, and stops when one is corrected again" {
  tab = corrected_pair_with_file()
  tab.click("Play take 1")
  expect last_played() == [(1300, 2000), (2000, 3400)]
  type_time(tab, "In of take 2", "2.2")
  expect is_quiet(tab)

  // The click itself ends this entry.
  tab.type("Out of take 1", "1.9")
  tab.click("Play take 1")
  expect last_played() == [(1300, 1900), (2200, 3400)] and sounds_playing() == 1
}
