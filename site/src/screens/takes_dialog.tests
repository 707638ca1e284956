import test_tabs { css, open_tab }
import ../visits { open_with, press_each, prompted, start_reading, take_numbers }

with test_tabs

test "an earlier reading of a pair can be used, but only a whole one" {
  tab = open_with("Ana: pero | perro\nAna: perro")
  start_reading(tab)
  press_each(tab, "space p space space f space space")
  tab.click("Cut list")
  expect take_numbers(tab) == "4 5 5"

  tab.click("Takes of line 1.2")
  expect tab.texts(css("dialog .badge")) == ["Not read together", "Fluffed", "Chosen"]
  expect tab.texts(css("dialog .take"))[2] == "Take 3 perro in recording 1"
  expect tab.value("In of take 3") == "5.000"
  expect tab.texts(css("dialog li button")) == ["Play", "Play", "Use", "Play"]
  tab.click("Use take 2")
  expect tab.texts(css("dialog .badge")) == ["Not read together", "Chosen", "Set aside"]
  tab.click("Done")
  expect take_numbers(tab) == "2 3 3"
}

test "asking for one word again sends its whole pair back to the booth" {
  tab = open_with("Ana: pero | perro\nAna: sí")
  start_reading(tab)
  press_each(tab, "space space space")
  tab.click("Cut list")
  tab.click("Takes of line 1.1b")
  tab.click("Ask for a retake")
  tab.press("escape")
  expect take_numbers(tab) == "– – 3"

  tab.click("Booth")
  press_each(tab, "space")
  expect prompted(tab) == "pero"
}

test "overruling the booth from a second window stops the actor in the middle of a pair" {
  set_time_limit(120s)
  actor = open_with("Ana: sí\nAna: pero | perro")
  producer = open_tab("/")
  producer.click("Cut list")
  start_reading(actor)
  press_each(actor, "space space f space")
  expect prompted(actor) == "perro"

  (line, button, numbers, next) =
    each(("1.1", "Ask for a retake", "– – –", "sí"), ("1.2a", "Use take 2", "1 2 3", ""))
  producer.click("Takes of line {line}")
  producer.click(button)
  producer.click("Done")
  expect prompted(actor) == ""

  // The actor's next key mustn't log the second word by itself.
  press_each(actor, "space")
  expect prompted(actor) == next
  expect take_numbers(producer) == numbers and producer.texts(css(".stats dd"))[3] == "4"
}
