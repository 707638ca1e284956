import test_tabs { css, open_tab }
import ../visits { open_with }

with test_tabs

const lessons = "Ana: Hola.\nLuis: Sí.\nAna (slow): pero | perro\n# Two\nAna: Mañana.\nAna: Hola."

test "each group lists its phrases once, with the lines that they serve" {
  tab = open_with(lessons)
  tab.click("See the running order")
  expect tab.texts(css("section h2")) == ["Ana · Natural", "Ana · Slow", "Luis · Natural"]
  expect tab.texts(css("section header small")) == [
    "2 phrases, about 5 syllables",
    "2 phrases, about 4 syllables",
    "1 phrase, about 1 syllable",
  ]
  expect tab.texts(css(".cue .spoken")) == ["Hola.", "Mañana.", "pero | perro", "Sí."]
  expect tab.texts(css(".cue small")) == ["1.1, 2.2", "2.1", "1.3a, 1.3b", "1.2"]
}

test "rests move with the setting, which is saved and can't be 0" {
  tab = open_with(lessons)
  tab.click("Running order")
  expect tab.count(css(".rest")) == 0
  for typed in ["5", "0"] {
    tab.type(css("#rest-after"), typed)
    tab.press("enter")
  }

  tab.reload()
  expect tab.texts(css(".rest + .cue .spoken")) == ["pero | perro"]
}

test "an empty script leads back to the editor" {
  tab = open_with("")
  tab.click("Running order")
  tab.click("Go to the script")
  expect tab.is_visible("Record each phrase once")
}

test "a rest is 30 seconds after 600 syllables, unless other settings were saved" {
  tab = open_tab("/")
  tab.click("Running order")
  fields = [css("#rest-seconds"), css("#rest-after")]
  expect fields.map(field => tab.value(field)) == ["30", "600"]

  // The page saved this when only the gap was changed, and those were its defaults.
  saved = `{"syllables_between_rests":100,"rest_seconds":20,"retake_gap":3}`
  tab.store(:unsent, "prompter-settings", saved)
  tab.reload()
  expect fields.map(field => tab.value(field)) == ["20", "100"]
}

test "notes that differ only in their comma are two phrases, at one speed" {
  tab = open_with("美（slow，warm）：好\n美（slow, warm）：好")
  expect tab.texts(css(".stats dd")) == ["2", "2"]
  tab.click("Running order")
  expect tab.texts(css("section h2, .cue .spoken")) == ["美 · Slow", "好", "好"]
}
