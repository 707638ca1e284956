import test_tabs { BrowserTab, css, open_tab }
import ../visits { open_with, press_each, rows_under, start_reading, take_numbers }

with test_tabs

test "the figures count lines, phrases, repeats and contrasts" {
  tab = open_with("Ana: a | b\nAna: a\nLuis: a\nAna: a\nAna (slow): a\nno voice")
  expect tab.texts(css(".stats dd")) == ["7", "4"]
  expect tab.is_visible("2 repeats merged · 1 contrast kept together")

  tab.type("Lessons", "")
  expect tab.texts(css(".stats dd")) == ["0", "0"]
}

test "a row that can't be recorded says why, until it's mended" {
  tab = open_with("# One\n\nHola")
  expect tab.texts(css(".problems li > *")) == ["Row 3 Hola", "Say who reads this, as in “Ana: …”."]
  tab.type("Lessons", "# One\n\nAna: Hola")
  expect tab.count(css(".problems")) == 0
}

test "the sample's missing full stop is pointed out" {
  expect open_tab("/").texts(css(".lookalikes li > span"))
    == ["Row 23 Ana: Muchas gracias.", "Row 43 Ana: Muchas gracias"]
}

test "the script outlasts a reload, and reaches another window" {
  other = open_tab("/")
  tab = open_with("Ana: Hola")
  tab.reload()
  expect tab.value("Lessons") == "Ana: Hola"
  expect other.value("Lessons") == "Ana: Hola"
}

const narrated = "Narrator:\nWelcome.\nListen and repeat:\nGood morning.\nNow say: thank you"

fn cut_lines(tab: BrowserTab) -> List<Text> {
  tab.click("Cut list")
  rows_under(tab, ["Line", "Text", "Voice"], between: "/")
}

test "with a cast, a row that names another voice is missing until it's mended" {
  tab = open_with(narrated)
  tab.type("Cast", "Narrator")
  expect tab.texts(css(".problems li > span"))
    == ["Row 3 Listen and repeat:", "Row 4 Good morning.", "Row 5 Now say: thank you"]
  advice = "Add this name to the cast, or put the real voice in front, as in “Ana: …”."
  expect tab.texts(css(".problems li > small"))
    == [advice, "Say who reads this, as in “Ana: …”.", advice]

  expect cut_lines(tab) == [
    "1.1/Welcome. Still to read/Narrator",
    "1.2/Listen and repeat: Mend row 3 of the script/",
    "1.3/Good morning. Mend row 4 of the script/",
    "1.4/Now say: thank you Mend row 5 of the script/",
  ]

  mended = narrated.replace("Listen", "Narrator: Listen").replace("Now", "Narrator: Now")
  tab.click("Script")
  tab.type("Lessons", mended)
  expect cut_lines(tab) == [
    "1.1/Welcome. Still to read/Narrator",
    "1.2/Listen and repeat: Still to read/Narrator",
    "1.3/Good morning. Still to read/Narrator",
    "1.4/Now say: thank you Still to read/Narrator",
  ]
}

test "a voice that's left out of the cast has its takes again once it's put back" {
  tab = open_with("Ana: uno\nLuis: dos")
  start_reading(tab)
  press_each(tab, "space space space")
  for (cast, numbers) in [("Ana, luis,", "1 –"), (" Ana ，Luis", "1 2")] {
    tab.click("Script")
    tab.type("Cast", cast)
    tab.click("Cut list")
    expect take_numbers(tab) == numbers
  }
}

test "each voice is listed with its lesson lines, so an odd one shows" {
  tab = open_with(narrated)
  expect tab.texts(css(".stats dd"))[0] == "3"
  expect tab.texts(css(".voices li"))
    == ["Narrator 1 line", "Listen and repeat 1 line", "Now say 1 line"]

  tab.type("Cast", "Ana, Luis")
  expect tab.count(css(".voices")) == 0
  tab.type("Lessons", "Luis: a | b\nAna: a\nLuis: a\nLuis (slow): a\nAna: a |\nMei: a")
  expect tab.texts(css(".voices li")) == ["Luis 4 lines", "Ana 1 line"]
}

test "a set of over eight words gets a warning, until it's split" {
  set_time_limit(120s)
  seven = List.filled_by(7, i => "Ana: word{i + 1} | word{i + 2}").join("\n")
  tab = open_with(seven)
  expect tab.count(css(".large-sets")) == 0
  tab.type("Lessons", "{seven}\nAna: word8 | word9")
  expect tab.texts(css(".large-sets li")) == ["9 words in rows 1 to 8"]
  expect tab.has_text(css(".large-sets"), "give some of its rows a different delivery note")
  tab.type("Lessons", "{seven}\nAna (part 2): word8 | word9")
  expect tab.count(css(".large-sets")) == 0
}

test "a bracket always begins a note, so a cast name with brackets gets no lines" {
  set_time_limit(120s)
  tab = open_with("Ana (child): Hola\nAna: Hola")
  tab.type("Cast", "Ana, Ana (child)")
  expect tab.texts(css(".voices li")) == ["Ana 2 lines"]
  expect cut_lines(tab) == ["1.1/Hola Still to read/Ana (child)", "1.2/Hola Still to read/Ana"]

  tab.click("Script")
  tab.type("Cast", "Ana (child)")
  expect tab.texts(css(".problems h2")) == ["Can’t be recorded yet"]
  expect tab.texts(css(".problems li:first-child > *")) == [
    "Row 1 Ana (child): Hola",
    "Add this name to the cast, or put the real voice in front, as in “Ana: …”.",
  ]
}
