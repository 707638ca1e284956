import test_tabs { css }
import ./beep { Beep }
import ./clip_visits { beep_at, type_beep }
import ./visits { Silence, open_booth, press_each, saved_text, take_numbers }

with test_tabs, Beep = Silence {}

// "a" was fluffed in take 1, whose In has been corrected, and kept in take 2. "b" is take 3.
const earlier_ledger = `{"log":{"takes":[`
  + `{"phrase":{"text":"a","voice":"Ana"},"pass":1,"recording":1,"start":1000,"end":2000,`
  + `"verdict":"fluffed","corrected":{"start":1200,"end":2000}},`
  + `{"phrase":{"text":"a","voice":"Ana"},"pass":2,"recording":1,"start":2000,"end":3000,`
  + `"verdict":"kept"},`
  + `{"phrase":{"text":"b","voice":"Ana"},"pass":3,"recording":2,"start":1000,"end":2000,`
  + `"verdict":"kept"}]},`
  + `"recordings":[{"started_at":0},{"started_at":9000}],"course":"this","settled":{"0":true}}`

// The first is settled already, and the second is for a course that has been replaced.
const earlier_edits: List<Text> = [
  `{"id":"0","course":"this","turn":0,"change":{"place_beep":[0,9000]}}`,
  `{"id":"1","course":"gone","turn":1,"change":{"place_beep":[0,8000]}}`,
  `{"id":"2","course":"this","turn":2,"change":{"reset":0}}`,
  `{"id":"3","course":"this","turn":3,"change":{"correct":[0,"end",1800]}}`,
  `{"id":"4","course":"this","turn":4,"change":{"place_beep":[1,7000]}}`,
  `{"id":"5","course":"this","turn":5,"change":{"choose":[{"phrases":[{"text":"a","voice":"Ana"}]},1]}}`,
  `{"id":"6","course":"this","turn":6,"change":{"reject":{"phrases":[{"text":"b","voice":"Ana"}]}}}`,
  `{"id":"7","course":"this","turn":7,"change":{"turn_to":{"voice":"Luis","speed":"natural"}}}`,
  `{"id":"8","course":"this","turn":8,"change":"pause"}`,
]

test "every kind of edit that an earlier page left waiting is made, and is then saved" {
  tab = open_booth("Ana: a\nAna: b\nLuis: c")
  tab.store(:unsent, "prompter-session", earlier_ledger)
  for id, text in earlier_edits { tab.store(:unsent, "prompter-edit-{id}", text) }
  tab.reload()
  tab.click("Cut list")
  expect take_numbers(tab) == "1 – –"
  expect [1, 2].map(it => beep_at(tab, recording: it)) == ["0.000", "7.000"]
  tab.click("Takes of line 1.1")
  expect tab.value("In of take 1") == "1.000" and tab.value("Out of take 1") == "1.800"

  for label in ["Done", "Booth"] { tab.click(label) }
  press_each(tab, "space")
  expect tab.texts(css(".stage h1")) == ["Luis, at a natural pace"]
  settled = [0, 2, 3, 4, 5, 6, 7, 8].map(id => "\"{id}\":true").join(",")
  expect saved_text(tab).ends_with(`"course":"this","settled":{` + settled + `}}`)
}

test "each of the booth's saves removes twenty more of the edits that it has settled" {
  set_time_limit(120s)
  tab = open_booth("Ana: a")
  for label in ["Beep and start the clock", "Cut list"] { tab.click(label) }
  for seconds in 1..=45 { type_beep(tab, "{seconds}") }
  tab.click("Booth")
  for left in [45, 25, 5, 0] {
    press_each(tab, if left == 45 { "space" } else { "f" })
    expect tab.stored_keys(:unsent).count(key => key.starts_with(edit_prefix)) == left
  }

  tab.reload()
  tab.click("Cut list")
  expect beep_at(tab) == "45.000"
}
