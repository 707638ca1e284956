// A course at full size. `stet profile` of this file times each step.
import json
import test_tabs { css, open_tab }
import ./visits { press_each, prompted, start_reading }

fn phrase_text(number: Int) -> Text { "Esta es la frase número {number}." }

// The first 500 of the 1,000 phrases are used twice, and the first 900 have been read.
fn large_backup() -> Text {
  script = List.filled_by(1500, i => {
    "{if i % 30 == 0 { "#\n" } else { "" }}Ana: {phrase_text(i % 1000)}"
  })

  takes = List.filled_by(
    900,
    i => json.fill(
      `{"phrase":{"text":?,"voice":"Ana"},"pass":?,"recording":1,"start":?,"end":?,"verdict":"kept"}`,
      phrase_text(i),
      i,
      i * 3000,
      i * 3000 + 3000,
    ),
  )

  session = `{"recordings":[{"started_at":0}],"log":{"takes":[` + takes.join(",") + `]}}`
  `{"settings":{},"script":` + json.quote(script.join("\n")) + `,"session":` + session + `}`
}

test "a course of 1,500 lines goes on from where it was left" with test_tabs {
  set_time_limit(120s)
  tab = open_tab("/")
  tab.add_file("course.json", "application/json", large_backup())
  tab.drop_files(css(".drop-zone"), ["course.json"])
  tab.press_in("Lessons", "space")
  tab.click("Running order")
  tab.click("Cut list")
  expect tab.texts(css(".stats dd")) == ["1500", "1400", "100", "900"]

  start_reading(tab)
  press_each(tab, "space")
  expect prompted(tab) == phrase_text(901)
}
