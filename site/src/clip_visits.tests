// The session that the tests of files, listening and clips start from.
import test_tabs { BrowserTab, css, wait }
import ./rules/wav_files { Kind, noise, wav_file }
import ./visits { open_booth, press_each, start_reading }

const script = "# One\nAna: Hola.\nAna: pero | perro\n# Two\nAna: Hola.\nAna: pero\nLuis: Sí."

// Take 1 is "Hola.", from 1 s to 2 s. The pair is fluffed in takes 2 and 3, and kept in 4 and 5.
pub fn recorded() -> BrowserTab {
  tab = open_booth(script)
  start_reading(tab)
  press_each(tab, "space space f space space")
  tab.click("End recording")
  tab.click("Cut list")
  tab
}

// Ten seconds of 16-bit mono at 8,000 Hz.
pub fn sound_a() -> List<u8> { noise(Kind {}, 80_000) }

pub fn file_a() -> List<u8> { wav_file(Kind {}, sound_a()) }

pub fn attach_file(tab: BrowserTab, name: Str, contents: [u8], recording: Int = 1) {
  tab.add_file(name, "audio/wav", contents)
  tab.type(css(".recording:nth-child({recording}) input[type=file]"), name)
}

pub fn type_beep(tab: BrowserTab, seconds: Str, recording: Int = 1) {
  tab.type("Beep at, in recording {recording}", seconds)
  tab.press("enter")
}

// The session with file A attached, and its beep at two seconds.
pub fn with_file_a() -> BrowserTab {
  tab = recorded()
  type_beep(tab, "2")
  attach_file(tab, "A.wav", file_a())
  tab
}

pub fn file_labels(tab: BrowserTab) -> List<Text> { tab.texts(css(".sound-file")) }

// Without its button's cross.
pub fn last_toast(tab: BrowserTab) -> Text {
  (tab.texts(css(".toast")).first() else "").replace(" ×", "")
}

// Fifteen seconds of 16-bit mono at 8,000 Hz.
pub fn sound_b() -> List<u8> { noise(Kind {}, 120_000) }

// The session that the tests of corrections start from. In its file, "Hola." is fluffed from 3 s to
// 5 s and kept from 5 s to 7 s, and "Sí." is kept from 10 s to 12 s.
pub fn with_file_b() -> BrowserTab {
  tab = open_booth("# One\nAna: Hola.\n# Two\nAna: Hola.\nLuis: Sí.")
  start_reading(tab)
  for (pause, key) in [(2s, "f"), (2s, "space"), (3s, "space"), (2s, "space")] {
    wait(pause)
    tab.press(key)
  }

  tab.click("End recording and see the cuts")
  type_beep(tab, "2")
  attach_file(tab, "B.wav", wav_file(Kind {}, sound_b()))
  tab
}

// `field` is one of the Takes dialog's, such as "In of take 2".
pub fn type_time(tab: BrowserTab, field: Str, seconds: Str) {
  tab.type(field, seconds)
  tab.press("enter")
}

// Opens a line's Takes, types a take's In and its Out, and closes the dialog.
pub fn correct_take(tab: BrowserTab, line: Str, number: Int, start: Str, end: Str) {
  tab.click("Takes of line {line}")
  type_time(tab, "In of take {number}", start)
  type_time(tab, "Out of take {number}", end)
  tab.click("Done")
}

// "pero" is corrected to run from 1.3 s to 2 s, and "perro" from 2 s to 3.4 s. Takes is left open.
pub fn with_corrected_pair() -> BrowserTab {
  tab = open_booth("Ana: pero | perro")
  start_reading(tab)
  press_each(tab, "space space")
  tab.click("End recording and see the cuts")
  attach_file(tab, "B.wav", wav_file(Kind {}, sound_b()))
  tab.click("Takes of line 1.1a")
  type_time(tab, "In of take 1", "1.3")
  type_time(tab, "Out of take 2", "3.4")
  tab
}
