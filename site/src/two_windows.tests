// A browser tells one window of another's saves a moment late. To choose that moment, each window
// here has a browser to itself, and `share` passes the saves on.
import json
import test_tabs { BrowserTab, css, open_blank_tab, wait }
import ./beep { Beep }
import ./clip_visits { type_time }
import ./visits { Silence, open_booth, press_each, prompted, start_reading, take_numbers }

with test_tabs, Beep = Silence {}

// `saved` is what all the windows have been told of.
type Windows { tabs: List<BrowserTab>, saved: Map<Text, Text> = Map() }

fn saves_of(tab: BrowserTab) -> Map<Text, Text> {
  Map.of(tab.stored_keys(:unsent), key => (key, tab.stored(:unsent, key) else panic("it's listed")))
}

// Where two windows have saved under one key, the later one in `order` wins.
fn Windows.share(edit self, order: [Int]) {
  earlier = copy @saved
  for at in order {
    saves = saves_of(@tabs[at])
    for key, text in saves {
      if earlier.get(key) != text { @saved[key] = text }
    }

    @saved.retain((key, _) => saves.has(key) or not earlier.has(key))
  }

  for tab in @tabs {
    saves = saves_of(tab)
    for key, text in @saved {
      if saves.get(key) != text { tab.store(:unsent, key, text) }
    }

    for key, _ in saves {
      if not @saved.has(key) { tab.store(:unsent, key, none) }
    }
  }
}

// Recording 1 has "1" fluffed from 1 s to 3 s and kept from 3 s to 5 s, and then "2" from 5 s to
// 7 s. The first window is at recording 2's prompt for "3", and the others show the Cut list.
fn Windows.new(count: Size) -> Windows {
  actor = open_booth("Ana:\n{List.filled_by(20, i => "{i + 1}").join("\n")}")
  actor.store(:unsent, "prompter-settings", `{"retake_gap":0}`)
  start_reading(actor)
  for key in ["f", "space", "space"] {
    wait(2s)
    actor.press(key)
  }

  actor.click("End recording")
  start_reading(actor)
  wait(1s)

  var windows = Windows { tabs: [actor] }
  for number in 1..count {
    tab = open_blank_tab(browser: "producer {number}")
    tab.store(:tab, "prompter-screen", `"cuts"`)
    tab.visit("/")
    windows.tabs.push(tab)
  }

  windows.share([0])
  windows
}

test "a take and an In that's entered at the same moment are both kept" {
  var windows = Windows(2)
  [actor, producer] = copy windows.tabs else panic("there are two")
  producer.click("Takes of line 1.2")
  actor.press("space")
  type_time(producer, "In of take 3", "5.1")
  windows.share(each([0, 1], [1, 0]))

  expect prompted(actor) == "4" and producer.value("In of take 3") == "5.100"
  producer.click("Done")
  expect take_numbers(producer).starts_with("2 3 4 –")
}
