import test_tabs { css }
import ../visits { open_with, press_each, prompted, start_reading, take_numbers }

with test_tabs

test "an earlier reading of a pair can be used, but only a whole one" {
  tab = open_with("Ana: pero | perro\nAna: perro")
  start_reading(tab)
  press_each(tab, "space p space space f space space")
  tab.click("Cut list")
  expect take_numbers(tab) == "4 5 5"

  tab.click("Takes of line 1.2")
  expect tab.texts(css("dialog .badge")) == ["Not read together", "Fluffed", "Chosen"]
  expect tab.texts(css("dialog .take"))[2] == "Take 3 perro at 0:00:05.00 in recording 1"
  expect tab.count(css("dialog li button")) == 1
  tab.click("Use take 2")
  expect tab.texts(css("dialog .badge")) == ["Not read together", "Chosen", "Set aside"]
  tab.click("Done")
  expect take_numbers(tab) == "2 3 3"
}

test "asking for one word again sends its whole pair back to the booth" {
  tab = open_with("Ana: pero | perro\nAna: sí")
  start_reading(tab)
  press_each(tab, "space space space")
  tab.click("Cut list")
  tab.click("Takes of line 1.1b")
  tab.click("Ask for a retake")
  tab.press("escape")
  expect take_numbers(tab) == "– – 3"

  tab.click("Booth")
  tab.press("space")
  expect prompted(tab) == "pero"
}
