import test_tabs { BrowserTab, css, open_blank_tab, wait }
import ../clip_visits { beep_at, correct_take, last_toast, type_beep }
import ../visits { column, open_with, press_each, rows_under, start_reading }

with test_tabs

fn bar(tab: BrowserTab, selector: Str) -> List<Text?> {
  ["x", "width"].map(name => tab.attribute(css(selector), name))
}

test "the strip draws each take where it lies, and as it was used" {
  tab = open_with("Ana: pero | perro")
  start_reading(tab)
  press_each(tab, "space f space space")
  tab.click("Cut list")
  expect tab.texts(css(".axis span")) == ["0:00", "4 takes", "0:05"]
  expect bar(tab, "rect.use-unused") == ["200.00", "200.00"]
  expect bar(tab, "rect.use-fluffed") == ["400.00", "200.00"]
  expect tab.count(css("rect.use-chosen")) == 2
}

test "the strip draws a corrected take at its new times" {
  tab = open_with("Ana: uno")
  start_reading(tab)
  press_each(tab, "space")
  tab.click("End recording and see the cuts")
  correct_take(tab, "1.1", 1, "0.5", "5")
  expect tab.texts(css(".axis span")) == ["0:00", "1 take", "0:05"]
  expect bar(tab, "rect.use-chosen") == ["100.00", "900.00"]
}

test "placing a beep moves the times of that recording alone" {
  tab = open_with("Ana: uno\nAna: dos")
  for _ in 0..2 {
    start_reading(tab)
    press_each(tab, "space")
    tab.click("End recording")
  }

  tab.click("Cut list")
  for typed in ["61.5", "-3"] {
    tab.type("Beep at, in recording 2", typed)
    tab.press("enter")
  }

  expect rows_under(tab, ["In", "Out"]) == ["0:00:01.00 0:00:02.00", "0:01:02.50 0:01:03.50"]
  expect tab.texts(css(".axis span")) == ["0:00", "1 take", "0:02", "0:00", "1 take", "1:03"]
}

test "a beep can be placed to the millisecond, as an audio editor shows it" {
  tab = open_with("Ana: uno")
  start_reading(tab)
  press_each(tab, "space")
  tab.click("Cut list")
  tab.type("Beep at, in recording 1", "2.345")
  tab.click("Audacity labels for recording 1")
  expect tab.downloads()[0].text() == "3.345\t4.345\tTake 1 (1.1) uno\n"
}

test "a beep's time is read as it was meant, in any language and with either decimal mark" {
  set_time_limit(120s)
  tab = open_blank_tab()
  tab.set_language(each("en-US", "de"))
  tab.visit("/")
  start_reading(tab)
  press_each(tab, "space")
  tab.click("Cut list")

  // The take starts a second after the beep, and an entry that's refused leaves the one before.
  entries = "7 1,250 1.5 1.250 0,12 61,005 1:05 1.250,5 ٣.٥".words().list()
  for typed in entries {
    tab.type("Beep at, in recording 1", typed)
    tab.click("Audacity labels for recording 1")
  }

  expect tab.downloads().map(file => copy file.text().cut('\t').0).join(" ")
    == "8.000 2.250 2.500 2.250 1.120 62.005 62.005 62.005 4.500"
}

// Recording 1 has no takes. In recording 2, "Uno." is kept from 1 s to 2 s, and "Dos." isn't read.
fn after_a_false_start() -> BrowserTab {
  tab = open_with("Ana: Uno.\nAna: Dos.")
  for button in ["Booth", "Beep and start the clock", "End recording"] { tab.click(button) }
  start_reading(tab)
  press_each(tab, "space")
  for button in ["End recording", "Cut list"] { tab.click(button) }
  tab
}

test "a recording with no takes has no labels, and a line with none has no retake to ask for" {
  tab = after_a_false_start()
  expect [1, 2].map(it => tab.has_text(css(".recording:nth-child({it})"), "It has no takes."))
    == [true, false]
  expect tab.is_disabled("Audacity labels for recording 1")
  tab.click("Audacity labels for recording 2")
  expect tab.downloads()[0].text() == "1.000\t2.000\tTake 1 (1.1) Uno.\n"

  tab.click("Takes of line 1.2")
  expect tab.texts(css("dialog .muted"))
    == ["This hasn’t been read yet.", "The booth will ask for it."]
  expect tab.texts(css("dialog footer button")) == ["Done"]
}

test "a beep can be a whole day into its file, but no later, and not before its start" {
  tab = after_a_false_start()
  type_beep(tab, "86400", recording: 2)
  for refused in ["86400.001", "-1"] {
    expect last_toast(tab) == ""
    type_beep(tab, refused, recording: 2)
    expect last_toast(tab) == "Enter the seconds from the start of the file, as in 12.345."
    expect beep_at(tab, recording: 2) == "86400.000"
    expect column(tab, "In") == ["24:00:01.00", "–"]
    tab.click(css(".toast button"))
    wait(1s)
  }
}
