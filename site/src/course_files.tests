import test_tabs { BrowserTab, css, open_tab }
import unicode
import ./rules/cut_list { cut_list }
import ./rules/cues { Cues }
import ./rules/exports
import ./rules/fixtures { groups_of }
import ./rules/report
import ./rules/script { parse }
import ./rules/session { Plan, Step }
import ./visits { column, open_with, press_each, start_reading, take_numbers }

with test_tabs

fn drop(tab: BrowserTab, name: Str, contents: [u8]) {
  tab.add_file(name, "text/plain", contents)
  tab.drop_files(css(".drop-zone"), [name])
}

// The first line is fluffed and the second is kept, and the recorder is left running.
fn half_recorded() -> BrowserTab {
  tab = open_with("Ana: uno\nAna: dos")
  start_reading(tab)
  press_each(tab, "f space")
  tab.click("Script")
  tab
}

test "lesson files replace the sample, and are then added in turn" {
  tab = open_tab("/")
  drop(tab, "a.txt", "\u{feff}# Food\nAna: Pan.")
  drop(tab, "Drinks.txt", "Ana: Té.\n")
  drop(tab, "photo.jpg", [0xff, 0xd8])
  expect tab.value("Lessons") == "# Food\nAna: Pan.\n\n# Drinks\nAna: Té.\n"
  expect tab.is_visible("photo.jpg isn’t plain UTF-8 text.")
}

test "a remark above a file's heading doesn't use up a lesson's number" {
  tab = open_tab("/")
  drop(tab, "a.txt", "// Draft\n# Food\nAna: Pan.")
  drop(tab, "b.txt", "// Draft\n# Drinks\nAna: Té.")
  tab.click("Cut list")
  expect column(tab, "Line") == ["1.1", "2.1"]
}

test "a file whose rows end in carriage returns keeps its lines" {
  tab = open_tab("/")
  drop(tab, "a.txt", "# One\rAna: uno\rLuis: dos\r")
  expect tab.texts(css(".stats dd")) == ["2", "2"]
}

// All that Unicode counts as ending a line.
const line_ends: List<Text> = [
  "\n",
  "\r\n",
  "\r",
  "\u{b}",
  "\u{c}",
  "\u{85}",
  "\u{2028}",
  "\u{2029}",
]

type Route = pasted | lesson_file | backup | already_saved

test "each kind of line end ends one row, however the script arrives" {
  set_time_limit(120s)
  text = line_ends.map(end => "# One{end}// Two{end}Ana: tres{end}").join("") + "cuatro"
  tab = open_with("")
  match each(Route.all) {
    :pasted => tab.paste("Lessons", text)
    :lesson_file => drop(tab, "a.txt", text)
    :backup => drop(tab, "a.json", json.fill(`{"script":?,"settings":{},"session":{}}`, text))
    :already_saved => tab.store(:unsent, "prompter-script", json.quote(text))
  }

  expect tab.texts(css(".stats dd")) == ["9", "1"]
  expect tab.texts(css(".problems li > span")) == ["Row 25 cuatro"]
  expect tab.value("Lessons").lines().size == 25
}

test "a backup carries the takes to another browser, with the recording ended" {
  tab = half_recorded()
  tab.click("Running order")
  tab.type(css("#rest-seconds"), "45")
  tab.click("Script")
  tab.click("Back up")
  other = open_tab("/", browser: "editor")
  drop(other, "course.json", tab.downloads()[0].body)
  other.click("Cut list")
  expect take_numbers(other) == "– 2"
  expect tab.count(css(".on-air")) == 1 and other.count(css(".on-air")) == 0
  other.click("Running order")
  expect other.value(css("#rest-seconds")) == "45"
}

test "a damaged backup is refused, and a good one asks first" {
  tab = half_recorded()
  tab.click("Back up")
  backup = tab.downloads()[0].text()
  tab.type("Lessons", "Ana: tres")
  drop(tab, "bad.json", backup.replace(`"recording":1`, `"recording":7`))
  expect tab.is_visible("bad.json isn’t a backup from this page.")

  drop(tab, "good.json", backup)
  expect tab.value(css("textarea")) == "Ana: tres"
  tab.click("Erase and open")
  expect tab.value("Lessons") == "Ana: uno\nAna: dos"
}

test "a new course erases the takes, but only once that's confirmed" {
  tab = half_recorded()
  tab.click("New course")
  expect tab.is_visible("This erases the current script and the log of its 2 takes.")
  tab.click("Cancel")
  expect tab.value("Lessons") == "Ana: uno\nAna: dos"

  tab.click("New course")
  tab.click("Erase and start")
  expect tab.value("Lessons") == ""
  tab.type("Lessons", "Ana: dos")
  tab.click("Cut list")
  expect take_numbers(tab) == "–"
}

test "declining a backup keeps the takes that were read since it was made" {
  tab = half_recorded()
  tab.click("Back up")
  tab.click("Booth")
  press_each(tab, "space space")
  tab.click("Script")
  drop(tab, "course.json", tab.downloads()[0].body)
  tab.click("Cancel")
  tab.click("Cut list")
  expect take_numbers(tab) == "3 2" and tab.count(css(".on-air")) == 1
}

test "either a script or a take is enough to be asked before it's erased" {
  unread = open_with("Ana: uno")
  unread.click("New course")
  expect unread.is_visible("This erases the current script and the log of its 0 takes.")

  sample = open_tab("/", browser: "other")
  start_reading(sample)
  press_each(sample, "space")
  sample.click("Script")
  sample.click("New course")
  expect sample.is_visible("This erases the current script and the log of its 1 take.")
}

test "the cast is saved, backed up and cleared with the script" {
  tab = half_recorded()
  tab.type("Cast", " Ana ，Luis")
  tab.reload()
  expect tab.value("Cast") == " Ana ，Luis"

  for button in ["Back up", "New course", "Erase and start"] { tab.click(button) }
  expect tab.value("Cast") == ""
  drop(tab, "course.json", tab.downloads()[0].body)
  expect tab.value("Cast") == " Ana ，Luis"
}

// The page wrote this before it had a cast, or knew full-width brackets and bars.
const old_backup: Str = embed "old_backup.json"

test "an old backup opens with no cast, once the cast may be erased" {
  tab = open_tab("/")
  tab.type("Cast", "Luis")
  drop(tab, "course.json", old_backup)
  tab.click("Erase and open")
  expect tab.value("Cast") == ""
  tab.click("Cut list")
  expect tab.texts(css(".stats dd"))[3] == "3"
}

test "a backup from before takes could be corrected has the CSV that it had, and nothing to reset" {
  set_time_limit(120s)
  tab = open_tab("/")
  drop(tab, "course.json", old_backup.replace(`"beep_at":0`, `"beep_at":2500`))
  for button in ["Cut list", "Download CSV"] { tab.click(button) }
  expect tab.downloads()[0].text().lines()[1..] == [
    "L1.1,Lesson 1,美,slow,你好,chosen,1,1,0:00:03.50,0:00:04.50,,3.500,4.500",
    "L1.2a,Lesson 1,美,slow,妈,missing,,,,,Still to read,,",
    "L1.2b,Lesson 1,美,slow,马,missing,,,,,Still to read,,",
    "L1.3,Lesson 1,Ana,,uno,chosen,3,1,0:00:06.50,0:00:07.50,,6.500,7.500",
  ]

  for line in ["1.1", "1.3"] {
    tab.click("Takes of line {line}")
    expect tab.texts(css("dialog li button")) == ["Play"]
    tab.click("Done")
  }
}

test "a backup from a computer whose clock is ahead opens with no notice of a jump" {
  tab = open_tab("/")
  drop(tab, "course.json", old_backup.replace("18038916", "19038916"))
  expect tab.texts(css(".voices li")).has("Ana 1 line") and tab.count(css(".alert, .on-air")) == 0
}

test "a line keeps the take from when its full-width note was part of its voice" {
  tab = open_tab("/")
  if each(true, false) {
    drop(tab, "course.json", old_backup)
  } else {
    saved = json.parse(old_backup)
    for key in ["script", "session"] { tab.store(:unsent, "prompter-{key}", saved.at(key).json()) }
  }

  // The pair was read as one phrase, and each of its words now needs a take of its own.
  tab.click("Cut list")
  expect take_numbers(tab) == "1 – – 3" and tab.texts(css(".stats dd"))[3] == "3"
  start_reading(tab)
  press_each(tab, "space space")
  tab.reload()
  tab.click("Cut list")
  expect take_numbers(tab) == "1 4 5 3"
}

test "a line that was read by the wrong actor is missing, and its take stays in the log" {
  set_time_limit(120s)
  var saved = Backup {
    script: "老师：\n请跟我读\n学生1：3个苹果\n学生1：你好",
    settings: Settings {},
    session: Session(),
  }

  // With no cast, the row still goes to the voice above.
  saved.work([:start, :go, :keep, :keep, :go, :keep, :stop], 50_000)
  expect saved.session.log.takes[1].phrase.text == "学生1：3个苹果"
  tab = open_tab("/")
  drop(tab, "course.json", json.encode(Backup { ..saved, cast: "老师，学生1" }))
  for button in ["Back up", "Cut list"] { tab.click(button) }
  expect take_numbers(tab) == "1 – 3"
  expect read_backup(tab.downloads()[0].text())?.session == saved.session
}

test "a backup with a 19-digit pass is refused, and the open course is untouched" {
  tab = open_with("Ana: uno\nAna: dos")
  start_reading(tab)
  press_each(tab, "space")
  for button in ["Script", "Back up"] { tab.click(button) }
  tab.type("Lessons", "Ana: uno\nAna: tres")
  session = tab.stored(:unsent, "prompter-session")

  drop(tab, "big.json", tab.downloads()[0].text().replace(`"pass":1`, `"pass":9223372036854775807`))
  expect tab.is_visible("big.json isn’t a backup from this page.")
  expect tab.value("Lessons") == "Ana: uno\nAna: tres"
  expect tab.stored(:unsent, "prompter-session") == session
}

// Takes a step each second from `time` on, and writes the editor's spreadsheet.
fn Backup.work(edit self, steps: [Step], time: Int) {
  plan = Plan { order: groups_of(@script), settings: @settings }
  for i, step in steps { @session.apply(step, plan, time + i * 1000) }
  @session.place_beep(1, 86_400_000)

  parsed = parse(@script)
  cuts = cut_list(parsed, @session.log)
  _ = exports.spreadsheet(report.rows(cuts, Cues(parsed.phrases(), parsed.pairs), @session))
}

// Copies of some JSON, each with another one of its numbers replaced.
fn with_each_number(text: Str, number: Int) -> List<Text> {
  parts = text.split(':').list()
  var copies = List<Text>()
  for i, part in parts {
    (digits, rest) = unicode.split_prefix_where(part, unicode.is_digit)
    if digits.is_empty() { continue }
    copies.push(
      List
        .filled_by(parts.size, at => if at == i { "{number}{rest}" } else { "{parts[at]}" })
        .join(":")
    )
  }

  copies
}

test "whichever number is changed, a backup is refused, or can be worked on and backed up again" {
  var saved = Backup {
    script: "Ana:\nuno\ndos\ntres\ncuatro",
    settings: Settings { syllables_between_rests: each(3, Int.max_value()) },
    session: Session(),
  }

  saved.work([:start, :go, :fluff, :keep], 50_000)
  expect read_backup(json.encode(saved)) == saved

  number = each(Int.max_value(), -Int.max_value(), 999_999_999_999_999, -999_999_999_999_999)
  for text in with_each_number(json.encode(saved), number) {
    var backup = read_backup(text) else continue
    backup.work([:stop, :start, :go, :cut_rest_short, :go, :fluff, :keep], 55_000)
    expect read_backup(json.encode(backup)) == backup
  }
}

test "a backup whose corrected times are too large to work with is refused" {
  var saved = Backup { script: "Ana: uno", settings: Settings {}, session: Session() }
  saved.work([:start, :go, :keep, :stop], 50_000)
  saved.session.correct(0, :end, 86_402_500)
  expect read_backup(json.encode(saved)) == saved

  huge = json.fill(`{"start":?,"end":?}`, Int.max_value() - 1000, Int.max_value())
  expect read_backup(json.encode(saved).replace(`{"start":1000,"end":2500}`, huge)) is none
}
