import test_tabs { BrowserTab, css, open_tab }
import ../beep { Beep }
import ../clip_visits { correct_take, last_toast, type_beep, type_time, with_file_b }
import ../visits { Silence, press_each, start_reading, take_numbers }

with test_tabs, Beep = Silence {}

// What the open dialog shows of a take, such as "5.400 7.250 Reset".
fn shown(tab: BrowserTab, number: Int) -> Text {
  reset = if tab.is_visible("Reset take {number}") { " Reset" } else { "" }
  "{tab.value("In of take {number}")} {tab.value("Out of take {number}")}{reset}"
}

fn saved(tab: BrowserTab) -> Text? { tab.stored(:unsent, "prompter-session") }

// The cut list's In and Out columns.
fn listed_times(tab: BrowserTab) -> Text {
  tab.texts(css("tbody tr > :is(:nth-child(8), :nth-child(9))")).join(" ")
}

test "a take's In and Out can be typed over, and no other take's change" {
  tab = with_file_b()
  tab.click("Takes of line 1.1")
  expect shown(tab, 1) == "3.000 5.000" and shown(tab, 2) == "5.000 7.000"
  type_time(tab, "In of take 2", "5.4")
  type_time(tab, "Out of take 2", "7,25")
  expect shown(tab, 1) == "3.000 5.000" and shown(tab, 2) == "5.400 7.250 Reset"
  expect tab.texts(css("dialog .badge")) == ["Fluffed", "Chosen"]

  for button in ["Done", "Takes of line 2.2"] { tab.click(button) }
  expect shown(tab, 3) == "10.000 12.000"
  tab.click("Done")
  expect listed_times(tab) == "0:00:05.40 0:00:07.25 0:00:05.40 0:00:07.25 0:00:10.00 0:00:12.00"
}

test "an entry is refused with its reason, and changes nothing" {
  not_a_time = "That isn’t a time. Enter the seconds from the start of the file, as in 12.345."
  tab = with_file_b()
  before = saved(tab)
  tab.click("Takes of line 1.1")
  for (field, typed, reason) in [
    ("In", "abc", not_a_time),
    ("In", "1.999", "That’s before the beep, which is at 2.000 s in recording 1."),
    ("In", "", not_a_time),
    ("In", "4.901", "Take 1 would last under 0.1 seconds."),
    ("Out", "303.001", "Take 1 would last over five minutes."),
    ("Out", "2.5", "Take 1 would last under 0.1 seconds."),
    ("Out", "5.001", "That would run into take 2, “Hola.”. Move its In from 5.000 s first."),
  ] {
    type_time(tab, "{field} of take 1", typed)
    expect last_toast(tab) == reason and shown(tab, 1) == "3.000 5.000" and saved(tab) == before
  }

  for (typed, times) in [
    ("2", "2.000 5.000 Reset"),
    ("4.9", "4.900 5.000 Reset"),
    ("3", "3.000 5.000"),
  ] {
    type_time(tab, "In of take 1", typed)
    expect shown(tab, 1) == times
  }
}

test "a Reset waits until a neighbor has given the logged times back" {
  tab = with_file_b()
  tab.click("Takes of line 1.1")
  type_time(tab, "In of take 2", "5.3")
  type_time(tab, "Out of take 1", "5.3")
  tab.click("Reset take 2")
  expect last_toast(tab) == "That would run into take 1, “Hola.”. Move its Out from 5.300 s first."
  expect shown(tab, 1) == "3.000 5.300 Reset" and shown(tab, 2) == "5.300 7.000 Reset"
  for button in ["Reset take 1", "Reset take 2"] { tab.click(button) }
  expect shown(tab, 1) == "3.000 5.000" and shown(tab, 2) == "5.000 7.000"
}

test "a fluff can be corrected with no file, and stays a fluff until it's used" {
  tab = with_file_b()
  tab.reload()
  tab.click("Takes of line 1.1")
  type_time(tab, "Out of take 1", "4.5")
  expect tab.texts(css("dialog .obstacle")) == ["No file", "No file"]
  expect tab.texts(css("dialog .badge")) == ["Fluffed", "Chosen"]
  for button in ["Use take 1", "Done"] { tab.click(button) }
  expect listed_times(tab) == "0:00:03.00 0:00:04.50 0:00:03.00 0:00:04.50 0:00:10.00 0:00:12.00"
}

test "a take's times can't be changed until its recording has ended" {
  tab = with_file_b()
  for button in ["Takes of line 2.2", "Ask for a retake", "Done"] { tab.click(button) }
  start_reading(tab)
  press_each(tab, "space")
  for button in ["Cut list", "Takes of line 2.2"] { tab.click(button) }
  expect tab.is_disabled("In of take 4") and tab.is_disabled("Out of take 4")
  type_time(tab, "Out of take 3", "12.5")
  expect shown(tab, 3) == "10.000 12.500 Reset"

  for button in ["Done", "Booth", "End recording and see the cuts"] { tab.click(button) }
  correct_take(tab, "2.2", 4, "0.5", "2.5")
  expect take_numbers(tab) == "2 2 4" and listed_times(tab).ends_with("0:00:00.50 0:00:02.50")
}
