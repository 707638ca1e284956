import test_tabs { css }
import ../visits { open_with }

with test_tabs

const lessons = "Ana: Hola.\nLuis: Sí.\nAna (slow): pero | perro\n# Two\nAna: Mañana.\nAna: Hola."

test "each group lists its phrases once, with the lines that they serve" {
  tab = open_with(lessons)
  tab.click("See the running order")
  expect tab.texts(css("section h2")) == ["Ana · Natural", "Ana · Slow", "Luis · Natural"]
  expect tab.texts(css("section header small")) == [
    "2 phrases, about 5 syllables",
    "2 phrases, about 4 syllables",
    "1 phrase, about 1 syllable",
  ]
  expect tab.texts(css(".cue .spoken")) == ["Hola.", "Mañana.", "pero | perro", "Sí."]
  expect tab.texts(css(".cue small")) == ["1.1, 2.2", "2.1", "1.3a, 1.3b", "1.2"]
}

test "rests move with the setting, which is saved and can't be 0" {
  tab = open_with(lessons)
  tab.click("Running order")
  expect tab.count(css(".rest")) == 0
  for typed in ["5", "0"] {
    tab.type(css("#rest-after"), typed)
    tab.press("enter")
  }

  tab.reload()
  expect tab.texts(css(".rest + .cue .spoken")) == ["pero | perro"]
}

test "an empty script leads back to the editor" {
  tab = open_with("")
  tab.click("Running order")
  tab.click("Go to the script")
  expect tab.is_visible("Record each phrase once")
}
