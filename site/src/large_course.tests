// A course at full size. `stet profile` of this file times each step.
import json
import test_tabs { TestFile, css, open_tab }
import ./visits { press_each, prompted, start_reading }

fn phrase_text(number: Int) -> Text { "Esta es la frase número {number}." }

// The first 500 of the 1,000 phrases are used twice, and the first 900 have been read. Each of
// those took this many tries, of three seconds each.
fn large_backup(tries: Size = 1) -> Text {
  script = List.filled_by(1500, i => {
    "{if i % 30 == 0 { "#\n" } else { "" }}Ana: {phrase_text(i % 1000)}"
  })

  takes = List.filled_by(
    900 * tries,
    i => json.fill(
      `{"phrase":{"text":?,"voice":"Ana"},"pass":?,"recording":1,"start":?,"end":?,"verdict":?}`,
      phrase_text(i / tries),
      i,
      i * 3000,
      i * 3000 + 3000,
      if i % tries == tries - 1 { "kept" } else { "fluffed" },
    ),
  )

  session = `{"recordings":[{"started_at":0}],"log":{"takes":[` + takes.join(",") + `]}}`
  `{"settings":{},"script":` + json.quote(script.join("\n")) + `,"session":` + session + `}`
}

test "a course of 1,500 lines goes on from where it was left" with test_tabs {
  set_time_limit(120s)
  tab = open_tab("/")
  tab.add_file("course.json", "application/json", large_backup())
  tab.drop_files(css(".drop-zone"), ["course.json"])
  tab.press_in("Lessons", "space")
  tab.type("Cast", "Ana")
  expect tab.texts(css(".voices li")) == ["Ana 1,500 lines"]
  tab.click("Running order")
  tab.click("Cut list")
  expect tab.texts(css(".stats dd")) == ["1500", "1400", "100", "900"]

  start_reading(tab)
  press_each(tab, "space")
  expect prompted(tab) == phrase_text(901)
}

fn lines_of(file: TestFile) -> List<Text> { file.text().lines().map(line => copy line) }

fn label_of(line: Int) -> Text { "{line / 30 + 1}.{line % 30 + 1}" }

fn time_of(seconds: Int) -> Text {
  "{seconds / 3600}:{(seconds % 3600 / 60).zero_pad(2)}:{(seconds % 60).zero_pad(2)}.00"
}

test "the editor's files have every line of a course with 1,800 takes" with test_tabs {
  set_time_limit(120s)
  tab = open_tab("/")
  tab.add_file("course.json", "application/json", large_backup(tries: 2))
  tab.drop_files(css(".drop-zone"), ["course.json"])
  tab.click("Cut list")
  expect tab.texts(css(".stats dd")) == ["1500", "1400", "100", "1800"]

  tab.click("Download CSV")
  expect lines_of(tab.downloads()[0])[1..] == List.filled_by(1500, line => {
    phrase = line % 1000
    place = if phrase < 900 {
      (start, end) = (phrase * 6 + 3, phrase * 6 + 6)
      "chosen,{phrase * 2 + 2},1,{time_of(start)},{time_of(end)},,{start}.000,{end}.000"
    } else {
      "missing,,,,,Still to read,,"
    }

    "L{label_of(line)},Lesson {line / 30 + 1},Ana,,{phrase_text(phrase)},{place}"
  })

  tab.click("Audacity labels for recording 1")
  expect lines_of(tab.downloads()[1]) == List.filled_by(900, phrase => {
    labels = label_of(phrase) + if phrase < 500 { ", {label_of(phrase + 1000)}" } else { "" }
    name = "Take {phrase * 2 + 2} ({labels}) {phrase_text(phrase)}"
    "{phrase * 6 + 3}.000\t{phrase * 6 + 6}.000\t{name}"
  })
}
