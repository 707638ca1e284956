// The sessions and steps that the tests of files, listening, clips and corrections share.
import test_tabs { BrowserTab, css, wait }
import ./rules/timecode
import ./rules/unzip { unzipped }
import ./rules/wav_files { Kind, noise, wav_file }
import ./visits { open_booth, press_each, start_reading }

const script = "# One\nAna: Hola.\nAna: pero | perro\n# Two\nAna: Hola.\nAna: pero\nLuis: Sí."

// Take 1 is "Hola.", from 1 s to 2 s. The pair is fluffed in takes 2 and 3, and kept in 4 and 5.
pub fn retaken_pair() -> BrowserTab {
  tab = open_booth(script)
  start_reading(tab)
  press_each(tab, "space space f space space")
  tab.click("End recording")
  tab.click("Cut list")
  tab
}

// That session with a file of ten seconds, and its beep at two seconds.
pub fn retaken_pair_with_file() -> BrowserTab {
  tab = retaken_pair()
  type_beep(tab, "2")
  attach_file(tab, "noise.wav", noise_file(10))
  tab
}

// The session that the tests of corrections start from. In its file, "Hola." is fluffed from 3 s to
// 5 s and kept from 5 s to 7 s, and "Sí." is kept from 10 s to 12 s.
pub fn retaken_line_with_file() -> BrowserTab {
  tab = open_booth("# One\nAna: Hola.\n# Two\nAna: Hola.\nLuis: Sí.")
  start_reading(tab)
  for (pause, key) in [(2s, "f"), (2s, "space"), (3s, "space"), (2s, "space")] {
    wait(pause)
    tab.press(key)
  }

  tab.click("End recording and see the cuts")
  type_beep(tab, "2")
  attach_file(tab, "noise.wav", noise_file(15))
  tab
}

// "pero" is corrected to run from 1.3 s to 2 s, and "perro" from 2 s to 3.4 s. Takes is left open.
pub fn corrected_pair_with_file() -> BrowserTab {
  tab = open_booth("Ana: pero | perro")
  start_reading(tab)
  press_each(tab, "space space")
  tab.click("End recording and see the cuts")
  attach_file(tab, "noise.wav", noise_file(15))
  tab.click("Takes of line 1.1a")
  type_time(tab, "In of take 1", "1.3")
  type_time(tab, "Out of take 2", "3.4")
  tab
}

// It's 16-bit mono at 8,000 Hz.
pub fn noise_file(seconds: Int) -> List<u8> { wav_file(Kind {}, noise(Kind {}, 8000 * seconds)) }

// The samples of such a file from `from` up to `to`, as a file of their own.
pub fn samples_of(file: [u8], from: Int, to: Int) -> List<u8> {
  wav_file(Kind {}, file[44 + 2 * from..44 + 2 * to])
}

pub fn zip_from(tab: BrowserTab) -> Map<Text, List<u8>> {
  tab.click("Download clips")
  unzipped(tab.downloads().last()?.body else panic("nothing was downloaded"))
}

pub fn attach_file(tab: BrowserTab, name: Str, contents: [u8], recording: Int = 1) {
  tab.add_file(name, "audio/wav", contents)
  tab.type(css(".recording:nth-child({recording}) input[type=file]"), name)
}

pub fn type_beep(tab: BrowserTab, seconds: Str, recording: Int = 1) {
  tab.type("Beep at, in recording {recording}", seconds)
  tab.press("enter")
}

// What the field shows.
pub fn beep_at(tab: BrowserTab, recording: Int = 1) -> Text {
  tab.value("Beep at, in recording {recording}")
}

pub fn beep_ms(tab: BrowserTab, recording: Int = 1) -> Int {
  timecode.read_seconds(beep_at(tab, recording: recording)) else panic("the field has a time")
}

pub fn file_labels(tab: BrowserTab) -> List<Text> { tab.texts(css(".sound-file")) }

// Without its button's cross.
pub fn last_toast(tab: BrowserTab) -> Text {
  (tab.texts(css(".toast")).first() else "").replace(" ×", "")
}

// `field` is one of the Takes dialog's, such as "In of take 2".
pub fn type_time(tab: BrowserTab, field: Str, seconds: Str) {
  tab.type(field, seconds)
  tab.press("enter")
}

// Opens a line's Takes, types a take's In and its Out, and closes the dialog.
pub fn correct_take(tab: BrowserTab, line: Str, number: Int, start: Str, end: Str) {
  tab.click("Takes of line {line}")
  type_time(tab, "In of take {number}", start)
  type_time(tab, "Out of take {number}", end)
  tab.click("Done")
}
