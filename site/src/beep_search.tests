import test_tabs
import ./beep { Beep }
import ./clip_visits { attach_file, beep_at, beep_ms, last_toast, retaken_pair, type_beep }
import ./rules/wav_files { Kind, Tone, tones_file }
import ./visits { Silence }

with test_tabs, Beep = Silence {}

fn file_with_tones(hertz: F64) -> List<u8> {
  times = [(0.2, 1.2), (2.0, 2.25), (9.0, 9.25)]
  tones_file(Kind {}, 10, times.map(((from, to)) => Tone { from, to, hertz }))
}

test "attaching finds the first beep, and the button finds the one nearest what's typed" {
  tab = retaken_pair()
  expect tab.is_disabled("Find the beep in recording 1")
  attach_file(tab, "tones.wav", file_with_tones(1000.0))
  first = beep_ms(tab)
  expect 1990 <= first <= 2010
  expect last_toast(tab) == "Found a beep at {beep_at(tab)} s in tones.wav."
  tab.click("Download CSV")
  times = ",{timecode.in_seconds(first + 1000)},{timecode.in_seconds(first + 2000)}"
  expect tab.downloads()[0].text().lines()[1].ends_with(times)

  tab.type("Beep at, in recording 1", "8")
  tab.click("Find the beep in recording 1")
  expect 8990 <= beep_ms(tab) <= 9010
}

test "attaching leaves a time that's been typed" {
  tab = retaken_pair()
  type_beep(tab, "2.005")
  attach_file(tab, "tones.wav", file_with_tones(1000.0))
  expect beep_at(tab) == "2.005" and last_toast(tab) == ""
}

test "with no beep, the page says so and changes nothing" {
  tab = retaken_pair()
  attach_file(tab, "low.wav", file_with_tones(440.0))
  expect last_toast(tab) == "Found no beep in low.wav within two minutes of 0.000 s."
  expect beep_at(tab) == "0.000"

  type_beep(tab, "8")
  tab.click("Find the beep in recording 1")
  expect last_toast(tab) == "Found no beep in low.wav within two minutes of 8.000 s."
  expect beep_at(tab) == "8.000"
}
