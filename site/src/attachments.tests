import test_tabs { BrowserTab, css, open_tab }
import ./beep { Beep }
import ./clip_visits {
  attach_file, beep_at, file_labels, last_toast, noise_file, retaken_pair_with_file,
}
import ./rules/wav_files { Kind, wav_file }
import ./visits { Silence, press_each, start_reading }

with test_tabs, Beep = Silence {}

test "each ended recording takes a file, and shows its name and real length" {
  tab = retaken_pair_with_file()
  start_reading(tab)
  tab.click("Cut list")
  expect file_labels(tab) == ["noise.wav · 0:00:10.00"]
  expect tab.is_visible("End this recording to attach its file.")

  tab.click("Booth")
  tab.click("End recording")
  tab.click("Cut list")
  expect file_labels(tab) == ["noise.wav · 0:00:10.00", "No file attached"]
  attach_file(tab, "B.wav", noise_file(10)[..44 + 40_000], recording: 2)
  expect file_labels(tab) == ["noise.wav · 0:00:10.00", "B.wav · 0:00:02.50"]
}

test "a file that's refused leaves the earlier one" {
  tab = retaken_pair_with_file()
  (contents, reason): (List<u8>, Str) = each(
    (
      concat(["ID3", [4, 0, 0, 0, 0, 0, 0, 0xff, 0xfb, 0x90, 0x64]]),
      "It isn’t a standard WAV file.",
    ),
    ([], "It’s empty."),
    (wav_file(Kind { bits: 8 }, "abcd"), "Its sound is 8-bit integer."),
    (wav_file(Kind { channels: 4 }, "abcdefgh"), "It has 4 channels."),
    (wav_file(Kind { rate: 384_000 }, "abcd"), "Its sample rate is 384,000 Hz."),
  )

  attach_file(tab, "a.wav", contents)
  expect last_toast(tab).starts_with("a.wav wasn’t attached. {reason}")
  expect file_labels(tab) == ["noise.wav · 0:00:10.00"]
}

test "a reload drops the files, and keeps the beep's place" {
  tab = retaken_pair_with_file()
  tab.reload()
  expect file_labels(tab) == ["No file attached"]
  expect beep_at(tab) == "2.000"
}

fn this_or_another(tab: BrowserTab) -> BrowserTab {
  window = if each(false, true) { open_tab("/") } else { tab }
  window.click("Script")
  window
}

test "opening a backup of the same course drops the files in every window, once it's confirmed" {
  set_time_limit(120s)
  tab = retaken_pair_with_file()
  window = this_or_another(tab)
  window.click("Back up")
  expect not window.downloads()[0].text().contains("noise.wav")
  window.add_file("course.json", "application/json", window.downloads()[0].body)
  for (answer, label) in [
    ("Cancel", "noise.wav · 0:00:10.00"),
    ("Erase and open", "No file attached"),
  ] {
    window.click("Script")
    window.drop_files(css(".drop-zone"), ["course.json"])
    window.click(answer)
    tab.click("Cut list")
    expect file_labels(tab) == [label]
  }
}

test "a new course's first recording doesn't get the old one's file, in any window" {
  set_time_limit(120s)
  tab = retaken_pair_with_file()
  window = this_or_another(tab)
  window.click("New course")
  window.click("Erase and start")
  window.type("Lessons", "Ana: uno")
  start_reading(window)
  press_each(window, "space")
  window.click("End recording and see the cuts")
  expect file_labels(tab) == ["No file attached"]
}
