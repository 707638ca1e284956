import csv
import test_tabs { BrowserTab, css }
import ../visits { column, open_with, press_each, prompted, start_reading, take_numbers }

with test_tabs

const lessons =
  "# One\nAna: Hola.\nAna: pero | perro\nLuis (dry): Sí.\n# Two\nAna: Hola.\nAna: perro\n¿Qué?"

// "Hola." is kept, the pair is fluffed on its second word and then kept, and Luis fluffs.
fn record_lessons() -> BrowserTab {
  tab = open_with(lessons)
  start_reading(tab)
  press_each(tab, "space space f space space space f")
  tab.click("End recording")
  tab.click("Cut list")
  tab
}

test "every line is listed with its take and time, or as missing" {
  tab = record_lessons()
  expect tab.texts(css(".stats dd")) == ["7", "5", "2", "6"]
  expect tab.texts(css("thead th")).join(" ")
    == "Line Lesson Text Voice Status Take Recording In Out Clip Takes"
  expect column(tab, "Line") == ["1.1", "1.2a", "1.2b", "1.3", "2.1", "2.2", "2.3"]
  expect column(tab, "Lesson") == ["One", "One", "One", "One", "Two", "Two", "Two"]
  expect column(tab, "Text") == [
    "Hola.", "pero Contrasts with perro", "perro Contrasts with pero", "Sí. Retake due", "Hola.",
    "perro Contrasts with pero", "¿Qué? Mend row 8 of the script",
  ]
  expect column(tab, "Voice")[2..4] == ["Ana", "Luis (dry)"]
  expect column(tab, "Status").join(" ") == "Chosen Chosen Chosen Missing Chosen Chosen Missing"
  expect take_numbers(tab) == "1 4 5 – 1 5 –"
  expect column(tab, "In")[..4] == ["0:00:01.00", "0:00:04.00", "0:00:05.00", "–"]
  expect column(tab, "Out")[..4] == ["0:00:02.00", "0:00:05.00", "0:00:06.00", "–"]
}

test "an edited line goes missing, and is picked up in a second recording" {
  set_time_limit(120s)
  tab = record_lessons()
  tab.click("Script")
  tab.type("Lessons", "Ana: pero | perro\nAna (warm): Hola.")
  tab.click("Cut list")
  expect take_numbers(tab) == "4 5 –" and tab.is_visible("Still to read")

  start_reading(tab)
  press_each(tab, "space")
  tab.click("End recording and see the cuts")
  expect take_numbers(tab) == "4 5 7" and tab.count(css(".on-air")) == 0
  expect column(tab, "Recording") == ["1", "1", "2"]
  expect column(tab, "In")[2] == "0:00:01.00"
}

test "a search finds a line by its number, and the missing lines by their status" {
  tab = record_lessons()
  tab.type(css("input[type=search]"), "missing")
  expect column(tab, "Line") == ["1.3", "2.3"]
  tab.type(css("input[type=search]"), "1.2b")
  expect column(tab, "Line") == ["1.2b"]
}

test "the spreadsheet has every line, whatever the table is showing" {
  tab = record_lessons()
  tab.type(css("input[type=search]"), "Hola")
  tab.click("Download CSV")
  expect tab.downloads()[0].body.starts_with("\u{feff}")
  expect tab.downloads()[0].text().lines() == [
    "Line,Lesson,Voice,Note,Text,Status,Take,Recording,In,Out,Remark,In seconds,Out seconds",
    "L1.1,One,Ana,,Hola.,chosen,1,1,0:00:01.00,0:00:02.00,,1.000,2.000",
    "L1.2a,One,Ana,,pero,chosen,4,1,0:00:04.00,0:00:05.00,Contrasts with perro,4.000,5.000",
    "L1.2b,One,Ana,,perro,chosen,5,1,0:00:05.00,0:00:06.00,Contrasts with pero,5.000,6.000",
    "L1.3,One,Luis,dry,Sí.,missing,,,,,Retake due,,",
    "L2.1,Two,Ana,,Hola.,chosen,1,1,0:00:01.00,0:00:02.00,,1.000,2.000",
    "L2.2,Two,Ana,,perro,chosen,5,1,0:00:05.00,0:00:06.00,Contrasts with pero,5.000,6.000",
    "L2.3,Two,,,¿Qué?,missing,,,,,Mend row 8 of the script,,",
  ]
}

test "the spreadsheet has a time that's past the hour in seconds too" {
  tab = open_with("Ana: uno")
  start_reading(tab)
  press_each(tab, "space")
  tab.click("Cut list")
  tab.type("Beep at, in recording 1", "3846.05")
  tab.click("Download CSV")
  expect tab.downloads()[0].text().lines()[1]
    == "L1.1,Lesson 1,Ana,,uno,chosen,1,1,1:04:07.05,1:04:08.05,,3847.050,3848.050"
}

test "a label track has each of its own recording's chosen takes once" {
  tab = record_lessons()
  start_reading(tab)
  press_each(tab, "space")
  tab.click("Cut list")
  tab.type("Beep at, in recording 1", "2.05")
  tab.click("Audacity labels for recording 1")
  expect tab.downloads()[0].name == "recording-1-labels.txt"
  expect tab.downloads()[0].text().lines() == [
    "3.050\t4.050\tTake 1 (1.1, 2.1) Hola.",
    "6.050\t7.050\tTake 4 (1.2a) pero",
    "7.050\t8.050\tTake 5 (1.2b, 2.2) perro",
  ]
}

test "labels are in the order that they're heard" {
  tab = open_with("Ana: uno\nAna: dos")
  start_reading(tab)
  press_each(tab, "f space space")
  tab.click("Cut list")
  tab.click("Audacity labels for recording 1")
  expect tab.downloads()[0].text()
    == "2.000\t3.000\tTake 2 (1.2) dos\n3.000\t4.000\tTake 3 (1.1) uno\n"
}

test "commas, quotes, tabs and formulas in a line can't shift the editor's columns" {
  tab = open_with("Ana (slow, dry): =\"Sí\",\tdijo")
  start_reading(tab)
  press_each(tab, "space")
  tab.click("Cut list")
  tab.click("Download CSV")
  expect csv.rows(tab.downloads()[0].text(), ',')[1][2..7]
    == ["Ana", "slow, dry", "'=\"Sí\",\tdijo", "chosen", "1"]
  tab.click("Audacity labels for recording 1")
  expect tab.downloads()[1].text() == "1.000\t2.000\tTake 1 (1.1) =\"Sí\", dijo\n"
}

test "words that a spreadsheet would rewrite get an apostrophe, but only in the CSV" {
  tab = open_with("Ana: 10:30\nAna: 007\nAna: 12\nAna: 3 teas")
  for button in ["Cut list", "Download CSV"] { tab.click(button) }
  expect csv.rows(tab.downloads()[0].text(), ',').map(row => row[4])
    == ["Text", "'10:30", "'007", "12", "3 teas"]
  start_reading(tab)
  expect prompted(tab) == "10:30"
}

test "a pair that's written with full-width marks is merged and retaken as any other" {
  tab = open_with("美（slow）：妈｜马\n美 (slow): 妈 | 马")
  expect tab.texts(css(".stats dd")) == ["4", "2"]
  tab.click("Running order")
  expect tab.texts(css("section h2, .cue .spoken")) == ["美 · Slow", "妈 | 马"]

  start_reading(tab)
  press_each(tab, "space f space space")
  tab.click("Cut list")
  expect column(tab, "Line") == ["1.1a", "1.1b", "1.2a", "1.2b"] and take_numbers(tab) == "3 4 3 4"
}
