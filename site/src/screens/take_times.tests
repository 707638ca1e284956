import json
import test_tabs { BrowserTab, css, open_tab }
import ../beep { Beep }
import ../clip_visits { correct_take, last_toast, retaken_line_with_file, type_beep, type_time }
import ../rules/edits { Edit }
import ../visits {
  Silence, press_each, prompted, rows_under, saves_of, start_reading, take_numbers,
}

with test_tabs, Beep = Silence {}

// What the open dialog shows of a take, such as "5.400 7.250 Reset".
fn shown(tab: BrowserTab, number: Int) -> Text {
  reset = if tab.is_visible("Reset take {number}") { " Reset" } else { "" }
  "{tab.value("In of take {number}")} {tab.value("Out of take {number}")}{reset}"
}

fn listed_times(tab: BrowserTab) -> Text { rows_under(tab, ["In", "Out"]).join(" ") }

test "a take's In and Out can be typed over, and no other take's change" {
  tab = retaken_line_with_file()
  tab.click("Takes of line 1.1")
  expect shown(tab, 1) == "3.000 5.000" and shown(tab, 2) == "5.000 7.000"
  type_time(tab, "In of take 2", "5.4")
  type_time(tab, "Out of take 2", "7,25")
  expect shown(tab, 1) == "3.000 5.000" and shown(tab, 2) == "5.400 7.250 Reset"
  expect tab.texts(css("dialog .badge")) == ["Fluffed", "Chosen"]

  for button in ["Done", "Takes of line 2.2"] { tab.click(button) }
  expect shown(tab, 3) == "10.000 12.000"
  tab.click("Done")
  expect listed_times(tab) == "0:00:05.40 0:00:07.25 0:00:05.40 0:00:07.25 0:00:10.00 0:00:12.00"
}

test "an entry is refused with its reason, and changes nothing" {
  not_a_time = "That isn’t a time. Enter the seconds from the start of the file, as in 12.345."
  tab = retaken_line_with_file()
  before = saves_of(tab)
  tab.click("Takes of line 1.1")
  for (field, typed, reason) in [
    ("In", "abc", not_a_time),
    ("In", "1.999", "That’s before the beep, which is at 2.000 s in recording 1."),
    ("In", "", not_a_time),
    ("In", "4.901", "Take 1 would last under 0.1 seconds."),
    ("Out", "303.001", "Take 1 would last over five minutes."),
    ("Out", "2.5", "Take 1 would last under 0.1 seconds."),
    ("Out", "5.001", "That would run into take 2, “Hola.”. Move its In from 5.000 s first."),
  ] {
    type_time(tab, "{field} of take 1", typed)
    expect last_toast(tab) == reason and shown(tab, 1) == "3.000 5.000" and saves_of(tab) == before
  }

  for (typed, times) in [
    ("2", "2.000 5.000 Reset"),
    ("4.9", "4.900 5.000 Reset"),
    ("3", "3.000 5.000"),
  ] {
    type_time(tab, "In of take 1", typed)
    expect shown(tab, 1) == times
  }
}

test "a Reset waits until a neighbor has given the logged times back" {
  tab = retaken_line_with_file()
  tab.click("Takes of line 1.1")
  type_time(tab, "In of take 2", "5.3")
  type_time(tab, "Out of take 1", "5.3")
  tab.click("Reset take 2")
  expect last_toast(tab) == "That would run into take 1, “Hola.”. Move its Out from 5.300 s first."
  expect shown(tab, 1) == "3.000 5.300 Reset" and shown(tab, 2) == "5.300 7.000 Reset"
  for button in ["Reset take 1", "Reset take 2"] { tab.click(button) }
  expect shown(tab, 1) == "3.000 5.000" and shown(tab, 2) == "5.000 7.000"
}

test "a fluff can be corrected with no file, and stays a fluff until it's used" {
  tab = retaken_line_with_file()
  tab.reload()
  tab.click("Takes of line 1.1")
  type_time(tab, "Out of take 1", "4.5")
  expect tab.texts(css("dialog .obstacle")) == ["No file", "No file"]
  expect tab.texts(css("dialog .badge")) == ["Fluffed", "Chosen"]
  for button in ["Use take 1", "Done"] { tab.click(button) }
  expect listed_times(tab) == "0:00:03.00 0:00:04.50 0:00:03.00 0:00:04.50 0:00:10.00 0:00:12.00"
}

test "a take's times can't be changed until its recording has ended" {
  tab = retaken_line_with_file()
  for button in ["Takes of line 2.2", "Ask for a retake", "Done"] { tab.click(button) }
  start_reading(tab)
  press_each(tab, "space")
  for button in ["Cut list", "Takes of line 2.2"] { tab.click(button) }
  expect tab.is_disabled("In of take 4") and tab.is_disabled("Out of take 4")
  type_time(tab, "Out of take 3", "12.5")
  expect shown(tab, 3) == "10.000 12.500 Reset"

  for button in ["Done", "Booth", "End recording and see the cuts"] { tab.click(button) }
  correct_take(tab, "2.2", 4, "0.5", "2.5")
  expect take_numbers(tab) == "2 2 4" and listed_times(tab).ends_with("0:00:00.50 0:00:02.50")
}

test "corrected times move with the beep, and outlast a reload and a backup, until they're reset" {
  set_time_limit(120s)
  tab = retaken_line_with_file()
  other = open_tab("/")
  for button in ["Cut list", "Takes of line 2.1"] { other.click(button) }
  correct_take(tab, "1.1", 2, "5.4", "7,25")
  type_beep(tab, "3")
  expect shown(other, 2) == "6.400 8.250 Reset"

  tab.reload()
  tab.click("Takes of line 1.1")
  expect shown(tab, 2) == "6.400 8.250 Reset"

  for button in ["Done", "Script", "Back up", "New course", "Erase and start"] { tab.click(button) }
  tab.add_file("course.json", "application/json", tab.downloads()[0].body)
  tab.drop_files(css(".drop-zone"), ["course.json"])
  for button in ["Cut list", "Takes of line 1.1"] { tab.click(button) }
  expect shown(tab, 2) == "6.400 8.250 Reset"
  tab.click("Reset take 2")
  expect shown(tab, 2) == "6.000 8.000"
}

test "two producers can correct one take at once, while the actor reads on in a third window" {
  set_time_limit(120s)
  actor = retaken_line_with_file()
  for button in ["Takes of line 2.2", "Ask for a retake", "Done"] { actor.click(button) }
  (first, second) = (open_tab("/"), open_tab("/"))
  for window in [first, second] {
    for button in ["Cut list", "Takes of line 1.1"] { window.click(button) }
  }

  start_reading(actor)
  first.type("In of take 2", "5.4")
  second.type("Out of take 2", "7.25")
  press_each(actor, "f")
  for window in [first, second] { window.press("enter") }
  expect shown(first, 2) == "5.400 7.250 Reset" and shown(second, 2) == "5.400 7.250 Reset"
  expect prompted(actor) == "Sí."

  press_each(actor, "space")
  first.click("Done")
  expect take_numbers(first) == "2 2 5" and listed_times(first).ends_with("0:00:02.00 0:00:03.00")
}

test "a window that hasn't yet heard of another's correction doesn't undo it, or overlap it" {
  tab = retaken_line_with_file()
  tab.click("Takes of line 1.1")
  type_time(tab, "In of take 2", "5.4")
  later = Edit { id: "other", course_id: "", turn: 9, change: :correct(1, :start, 5200) }
  tab.store(:unsent, "prompter-edit-other", json.encode(later), is_heard: false)

  type_time(tab, "Out of take 1", "5.3")
  expect last_toast(tab) == "That would run into take 2, “Hola.”. Move its In from 5.200 s first."
  expect shown(tab, 1) == "3.000 5.000" and shown(tab, 2) == "5.200 7.000 Reset"
}
