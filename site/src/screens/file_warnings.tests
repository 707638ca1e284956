import random
import test_tabs { BrowserTab, css, open_tab, wait }
import ../beep { Beep }
import ../clip_visits { attach_file, beep_ms, samples_of, type_beep, zip_from }
import ../rules/timecode
import ../rules/wav_files { Kind, Tone, tones_file }
import ../visits { Silence, open_booth, press_each, start_reading }

with test_tabs, Beep = Silence {}

// Each line is kept from 1 s to 2 s after the beep, in a recording of its own.
fn recording_for_each(lines: [Str]) -> BrowserTab {
  tab = open_booth("Ana:\n{lines.join("\n")}")
  for _ in lines {
    start_reading(tab)
    press_each(tab, "space")
    tab.click("End recording")
  }

  tab.click("Cut list")
  tab
}

fn file_with_beeps(seconds: Int, starts: [F64]) -> List<u8> {
  tones_file(Kind {}, seconds, starts.map(from => Tone { from, to: from + 0.25 }), hiss: 0.0)
}

fn in_row(tab: BrowserTab, recording: Int) -> List<Text> {
  tab.texts(css(".recording:nth-child({recording}) .alert"))
}

fn by_download(tab: BrowserTab) -> List<Text> { tab.texts(css(".clips-card .alert")) }

// How many are in recording 1's row, and how many beside Download clips.
fn warnings(tab: BrowserTab) -> (Int, Int) { (in_row(tab, 1).size, by_download(tab).size) }

test "the right file is warned of while it has the wrong file's beep" {
  set_time_limit(120s)
  tab = recording_for_each(["Uno."])
  attach_file(tab, "wrong.wav", file_with_beeps(30, [7.3]))
  wrong = beep_ms(tab)
  expect 7290 <= wrong <= 7310 and warnings(tab) == (0, 0)

  attach_file(tab, "right.wav", file_with_beeps(30, [2.0]))
  for screen in ["Booth", "Cut list"] { tab.click(screen) }
  expect beep_ms(tab) == wrong and tab.texts(css(".clip-counts li"))[0] == "Ready 1"
  expect in_row(tab, 1) == [
    "right.wav has no beep at {timecode.in_seconds(wrong)} s, so its clips may have the wrong sound. "
      + "Press Find the beep, type where the beep is in “Beep at”, or attach the right file.",
  ]
  expect by_download(tab) == ["Check recording 1 first: there’s no beep where “Beep at” says."]
  expect tab.count(css(".alert button")) == 0

  tab.click("Find the beep in recording 1")
  expect 1990 <= beep_ms(tab) <= 2010 and warnings(tab) == (0, 0)
  type_beep(tab, "2.3")
  expect warnings(tab) == (1, 1)
  type_beep(tab, "2.05")
  expect warnings(tab) == (0, 0)
}

test "a beep that's too far in to be found is warned of until it's typed, and the ZIP still comes" {
  set_time_limit(120s)
  tab = recording_for_each(["Uno."])
  file = file_with_beeps(150, [130.0])
  attach_file(tab, "late.wav", file)
  expect beep_ms(tab) == 0 and warnings(tab) == (1, 1)
  expect zip_from(tab)["L1.1.wav"] == samples_of(file, 8000, 16_000)

  type_beep(tab, "130")
  expect warnings(tab) == (0, 0)
  type_beep(tab, "60")
  expect warnings(tab) == (1, 1)
  tab.reload()
  expect beep_ms(tab) == 60_000 and warnings(tab) == (0, 0)
}

test "one file for two recordings is warned of until each has its own beep" {
  set_time_limit(120s)
  tab = recording_for_each(["Uno.", "Dos."])
  file = file_with_beeps(60, [2.0, 42.0])
  for recording in [1, 2] {
    attach_file(tab, "both.wav", file, recording: recording)
    expect 1990 <= beep_ms(tab, recording: recording) <= 2010
  }

  expect in_row(tab, 1) == in_row(tab, 2)
    and in_row(tab, 1) == [
      "The same file and beep would give recordings 1 and 2 the same sound. "
        + "Type where each one’s own beep is in its “Beep at”, or attach each one’s own file.",
    ]
  expect by_download(tab) == ["Check recordings 1 and 2 first: they have the same file and beep."]
  expect tab.texts(css(".clip-counts li"))[0] == "Ready 2"

  type_beep(tab, "42", recording: 2)
  expect tab.count(css(".alert")) == 0
    and zip_from(tab)["L1.2.wav"] == samples_of(file, 344_000, 352_000)
}

test "two files with different names can have their beeps at the same time" {
  tab = recording_for_each(["Uno.", "Dos."])
  for it in [1, 2] {
    attach_file(tab, "{it}.wav", file_with_beeps(5, [2.0]), recording: it)
  }

  expect beep_ms(tab) == beep_ms(tab, recording: 2) and tab.count(css(".alert")) == 0
}

test "three recordings with one file are warned of together, whichever lesson is picked" {
  set_time_limit(120s)
  tab = recording_for_each(["Uno.", "Dos.", "Tres.", "# Two\nAna: Cuatro."])
  file = file_with_beeps(10, [2.0])
  for it in [1, 2, 3] { attach_file(tab, "same.wav", file, recording: it) }
  attach_file(tab, "other.wav", file, recording: 4)
  tab.type("Clips for", "2. Two")
  expect tab.texts(css(".clip-counts li"))[0] == "Ready 1"
  expect by_download(tab)
    == ["Check recordings 1, 2 and 3 first: they have the same file and beep."]
  expect [1, 2, 3, 4].map(it => in_row(tab, it).size) == [1, 1, 1, 0]
}

// `beeps` are in milliseconds.
data Source { name: Text, seconds: Int, beeps: List<Int> }

const sources = [
  Source { name: "a.wav", seconds: 5, beeps: [1000, 3000] },
  Source { name: "a.wav", seconds: 4, beeps: [1000] },
  Source { name: "b.wav", seconds: 5, beeps: [3000] },
  Source { name: "c.wav", seconds: 5, beeps: [] },
]

const times = [0, 880, 920, 1000, 1080, 1120, 3000, 9000]

type Act = attach | type_here | type_elsewhere | find | come_back

fn numbers_in(text: Str) -> List<Int> {
  text.words().list().filter_map(word => word.replace(",", "").to_int())
}

fn named_as_twins(shown: [Text]) -> List<Int> {
  shown.filter(it => it.contains("same file")).flat_map(numbers_in)
}

test "however files and times have come together, just the recordings that are amiss are warned of" {
  set_time_limit(120s)
  var rng = random.new(each(1..=4))
  tab = recording_for_each(["Uno.", "Dos.", "Tres."])
  other = open_tab("/")
  other.click("Cut list")

  var attached: List<Source?> = [none, none, none]
  for _ in 0..25 {
    (at, time) = (rng.below(3), timecode.in_seconds(times[rng.below(times.size)]))
    match if attached[at] is none { Act.attach } else { Act.all[rng.below(Act.all.size)] } {
      :attach => {
        source = sources[rng.below(sources.size)]
        file = file_with_beeps(source.seconds, source.beeps.map(ms => F64(ms) / 1000.0))
        attach_file(tab, source.name, file, recording: at + 1)
        attached[at] = source
      }
      :type_here => type_beep(tab, time, recording: at + 1)
      :type_elsewhere => type_beep(other, time, recording: at + 1)
      :find => tab.click("Find the beep in recording {at + 1}")
      :come_back => for screen in ["Booth", "Cut list"] { tab.click(screen) }
    }

    shown = [1, 2, 3].map(number => beep_ms(tab, recording: number))
    beepless = [1, 2, 3].filter(number => {
      attached[number - 1] is some(it) and it.beeps.all(ms => (ms - shown[number - 1]).abs() > 100)
    })

    expect [1, 2, 3].filter(it => in_row(tab, it).any(text => text.contains("no beep"))) == beepless
    expect by_download(tab).filter(it => it.contains("no beep")).flat_map(numbers_in) == beepless

    // No two sources have the same name and size.
    twins = [0, 1, 2].map(own => {
      alike = [0, 1, 2].filter(
        it => attached[it] == attached[own] and (shown[it] - shown[own]).abs() <= 100
      )
      if attached[own] is none or alike.size == 1 { [] } else { alike.map(it => it + 1) }
    })

    expect [1, 2, 3].map(it => named_as_twins(in_row(tab, it))) == twins
    expect Set.of(named_as_twins(by_download(tab))) == Set.of(twins.flat_map(it => it))
    expect other.count(css(".alert")) == 0

    // A toast may be in the way of the next click.
    wait(11s)
  }
}
