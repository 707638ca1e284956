import test_tabs { css, open_tab }
import ../visits { open_with }

with test_tabs

test "the figures count lines, phrases, repeats and contrasts" {
  tab = open_with("Ana: a | b\nAna: a\nLuis: a\nAna: a\nAna (slow): a\nno voice")
  expect tab.texts(css(".stats dd")) == ["7", "4"]
  expect tab.is_visible("2 repeats merged · 1 contrast kept together")

  tab.type("Lessons", "")
  expect tab.texts(css(".stats dd")) == ["0", "0"]
}

test "a row that can't be recorded says why, until it's mended" {
  tab = open_with("# One\n\nHola")
  expect tab.texts(css(".problems li > *")) == ["Row 3 Hola", "Say who reads this, as in “Ana: …”."]
  tab.type("Lessons", "# One\n\nAna: Hola")
  expect tab.count(css(".problems")) == 0
}

test "the sample's missing full stop is pointed out" {
  expect open_tab("/").texts(css(".lookalikes li > span"))
    == ["Row 23 Ana: Muchas gracias.", "Row 43 Ana: Muchas gracias"]
}

test "the script outlasts a reload, and reaches another window" {
  other = open_tab("/")
  tab = open_with("Ana: Hola")
  tab.reload()
  expect tab.value("Lessons") == "Ana: Hola"
  expect other.value("Lessons") == "Ana: Hola"
}
