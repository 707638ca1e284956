// A browser tells one window of another's saves a moment late. To choose that moment, each window
// here has a browser to itself, and `share` passes the saves on.
import clock { FakeClock }
import json
import random
import test_tabs { BrowserTab, css, open_blank_tab, wait }
import ./beep { Beep }
import ./clip_visits { beep_at, last_toast, type_beep, type_time }
import ./rules/cues { Cue, Cues }
import ./rules/cut_list { cut_list }
import ./rules/exports
import ./rules/fixtures { by_ana, groups_of }
import ./rules/report
import ./rules/script { parse }
import ./rules/session { BeepOffset, Edge, Plan, Session, Step }
import ./rules/settings { Settings }
import ./rules/timecode
import ./visits {
  Silence, column, open_booth, press_each, prompted, saves_of, start_reading, take_numbers,
}

with test_tabs, Beep = Silence {}, Clock = FakeClock()

const lessons = "Ana:\n{List.filled_by(20, i => "{i + 1}").join("\n")}"
const no_waits = Settings { rest_seconds: 0, retake_gap: 0 }

// `saved` is what all the windows have been told of.
type Windows { tabs: List<BrowserTab>, saved: Map<Text, Text> = Map() }

// Where two windows have saved under one key, the later one in `order` wins.
fn Windows.share(edit self, order: [Int]) {
  earlier = copy @saved
  for at in order {
    saves = saves_of(@tabs[at])
    for key, text in saves {
      if earlier.get(key) != text { @saved[key] = text }
    }

    @saved.retain((key, _) => saves.has(key) or not earlier.has(key))
  }

  for tab in @tabs {
    saves = saves_of(tab)
    for key, text in @saved {
      if saves.get(key) != text { tab.store(:unsent, key, text) }
    }

    for key, _ in saves {
      if not @saved.has(key) { tab.store(:unsent, key, none) }
    }
  }
}

// Recording 1 has "1" fluffed from 1 s to 3 s and kept from 3 s to 5 s, and then "2" from 5 s to
// 7 s. The first window is at recording 2's prompt for "3", and the others show the Cut list.
fn Windows.new(count: Size) -> Windows {
  actor = open_booth(lessons)
  actor.store(:unsent, "prompter-settings", json.encode(no_waits))
  start_reading(actor)
  for key in ["f", "space", "space"] {
    wait(2s)
    actor.press(key)
  }

  actor.click("End recording")
  start_reading(actor)
  wait(1s)

  var windows = Windows { tabs: [actor] }
  for number in 1..count {
    tab = open_blank_tab(browser: "producer {number}")
    tab.store(:tab, "prompter-screen", `"cuts"`)
    tab.visit("/")
    windows.tabs.push(tab)
  }

  windows.share([0])
  windows
}

test "a take and an In that's entered at the same moment are both kept" {
  var windows = Windows(2)
  [actor, producer] = copy windows.tabs else panic("there are two")
  producer.click("Takes of line 1.2")
  actor.press("space")
  type_time(producer, "In of take 3", "5.1")
  windows.share(each([0, 1], [1, 0]))

  expect prompted(actor) == "4" and producer.value("In of take 3") == "5.100"
  producer.click("Done")
  expect take_numbers(producer).starts_with("2 3 4 –")
}

type Act = type_in | type_out | reset | place_beep | use | ask_for_retake

// Does this to line 1.1, or as much as its dialog offers, and does the same to `model`.
fn act_on(tab: BrowserTab, edit model: Session, act: Act, tenths: Int) {
  if act == :place_beep {
    type_beep(tab, timecode.in_seconds(tenths * 100))
    return model.place_beep(1, BeepOffset(tenths * 100))
  }

  cue = Cue { phrases: [by_ana("1")] }
  tab.click("Takes of line 1.1")
  match act {
    :type_in | :type_out => {
      (edge, logged) = if act == :type_in { (Edge.start, 3000) } else { (Edge.end, 4500) }
      ms = model.recordings[0].beep_at + logged + tenths * 50
      type_time(tab, "{edge.label} of take 2", timecode.in_seconds(ms))
      model.correct(1, edge, ms) catch _ { panic("it's within the logged times") }
    }
    :reset if tab.is_visible("Reset take 2") => {
      tab.click("Reset take 2")
      model.reset(1) catch _ { panic("its neighbors haven't moved") }
    }
    :use => {
      at = if tab.is_visible("Use take 1") { 0 } else { 1 }
      tab.click("Use take {at + 1}")
      model.choose(cue, model.log.takes[at].pass)
    }
    :ask_for_retake if tab.is_visible("Ask for a retake") => {
      tab.click("Ask for a retake")
      model.reject(cue)
    }
    else => {}
  }

  tab.click("Done")
}

fn expect_to_show(actor: BrowserTab, producer: BrowserTab, model: Session) {
  expect prompted(actor) == if model.phase is :reading(it) { it.phrase().text } else { "" }
  expect producer.texts(css(".stats dd"))[3] == "{model.log.takes.size}"

  parsed = parse(lessons)
  rows = report.rows(cut_list(parsed, model.log), Cues(parsed.phrases(), parsed.pairs), model)
  producer.click("Download CSV")
  expect producer.downloads().last()?.text() == exports.spreadsheet(rows)
}

test "whichever change meets a key in the booth, it's as if the change had come second" {
  set_time_limit(120s)
  var rng = random.new(each(1..=6))
  var windows = Windows(2)
  [actor, producer] = copy windows.tabs else panic("there are two")
  var model = json.decode<Session>(windows.saved.get("prompter-session") else panic("it's saved"))
  plan = Plan { order: groups_of(lessons), settings: no_waits }
  for _ in 0..12 {
    (key, step) = if model.phase is :standby {
      ("space", Step.go)
    } else {
      [("space", Step.keep), ("f", Step.fluff)][rng.below(2)]
    }

    actor.press(key)
    model.apply(step, plan, Clock.now().ms())
    act_on(producer, edit model, Act.all[rng.below(Act.all.size)], rng.below(10))
    windows.share(if rng.below(2) == 0 { [0, 1] } else { [1, 0] })
    wait(1s)
    if rng.below(4) == 0 { windows.tabs[rng.below(2)].reload() }
    expect_to_show(actor, producer, model)
  }
}

test "a key just after Use or Ask for a retake still logs its take, and then the booth pauses" {
  (button, number) = each(("Use take 1", "1"), ("Ask for a retake", "–"))
  var windows = Windows(2)
  [actor, producer] = copy windows.tabs else panic("there are two")
  for label in ["Takes of line 1.1", button, "Done"] { producer.click(label) }
  windows.share([1])
  wait(250ms)
  actor.press("space")
  windows.share([0])
  wait(100ms)
  expect actor.is_visible("Standing by") and take_numbers(producer).starts_with("{number} 3 4 –")
}

test "a take is kept if another window picks a group, or leaves the booth, at the same moment" {
  var windows = Windows(2)
  [actor, producer] = copy windows.tabs else panic("there are two")
  actor.press("space")
  for label in each(["Running order", "Record Ana · Natural"], ["Booth", "Running order"]) {
    producer.click(label)
  }

  windows.share(each([0, 1], [1, 0]))
  expect actor.is_visible("Standing by") and actor.texts(css(".last > *")) == ["Take 4 kept", "3"]
}

test "two corrections at the same moment are both kept, unless they clash and a window says so" {
  (out, is_clash) = each(("5.1", false), ("5.3", true))
  var windows = Windows(3)
  [actor, first, second] = copy windows.tabs else panic("there are three")
  first.click("Takes of line 1.2")
  type_time(first, "In of take 3", "5.4")
  windows.share([1])
  second.click("Takes of line 1.1")

  type_time(first, "In of take 3", "5.2")
  type_time(second, "Out of take 2", out)
  actor.press("space")
  windows.share(each([0, 1, 2], [2, 1, 0]))
  are_kept = [first.value("In of take 3") == "5.200", second.value("Out of take 2") == "{out}00"]
  expect are_kept.count(it => it) == if is_clash { 1 } else { 2 }
  expect [first, second].map(tab => not last_toast(tab).contains("wasn’t kept")) == are_kept
  expect prompted(actor) == "4" and last_toast(actor) == ""
}

test "a change that arrives after its course was replaced by a backup doesn't land in that" {
  set_time_limit(120s)
  var windows = Windows(2)
  [actor, producer] = copy windows.tabs else panic("there are two")
  for label in ["Script", "Back up"] { actor.click(label) }
  actor.add_file("course.json", "application/json", actor.downloads()[0].body)
  actor.drop_files(css(".drop-zone"), ["course.json"])
  actor.click("Erase and open")
  type_beep(producer, "2")
  windows.share([0, 1])
  expect beep_at(producer) == "0.000"
}

test "the booth's saves take in the changes, which then give their room back" {
  var windows = Windows(2)
  [actor, producer] = copy windows.tabs else panic("there are two")
  type_beep(producer, "2")
  windows.share([1])
  expect actor.stored_keys(:unsent).count(key => key.starts_with("prompter-edit-")) == 1
  press_each(actor, "space space")
  windows.share([0])
  producer.reload()
  expect actor.stored_keys(:unsent).count(key => key.starts_with("prompter-edit-")) == 0
  expect beep_at(producer) == "2.000"
}

test "thirty corrections and the takes that follow them all outlast a reload" {
  set_time_limit(120s)
  tab = open_booth("Ana:\n{List.filled_by(33, i => "{i + 1}").join("\n")}")
  start_reading(tab)
  press_each(tab, "space")
  for label in ["End recording", "Cut list", "Takes of line 1.1"] { tab.click(label) }
  for it in 1..=30 { type_time(tab, "In of take 1", "1.{it.zero_pad(2)}") }
  for label in ["Done", "Booth"] { tab.click(label) }
  press_each(tab, "space space space space space")

  tab.reload()
  tab.click("Cut list")
  expect tab.texts(css(".stats dd"))[3] == "4"
  expect column(tab, "Recording")[..5] == ["1", "2", "2", "2", "–"]
  tab.click("Takes of line 1.1")
  expect tab.value("In of take 1") == "1.300" and tab.value("Out of take 1") == "2.000"
}

test "with the storage full, a change lasts in its window, which says so, and no saved one goes" {
  tab = Windows(1).tabs[0]
  tab.click("Cut list")
  type_beep(tab, "2")
  tab.set_storage_full(true)
  type_beep(tab, "3", recording: 2)
  expect last_toast(tab).starts_with("That change couldn’t be saved in this browser.")
  for _ in 0..2 {
    tab.click("Booth")
    press_each(tab, "space space")
    tab.click("Cut list")
    expect [1, 2].map(it => beep_at(tab, recording: it)) == ["2.000", "3.000"]
  }

  tab.reload()
  expect [1, 2].map(it => beep_at(tab, recording: it)) == ["2.000", "0.000"]
}
