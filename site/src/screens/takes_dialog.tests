import test_tabs { BrowserTab, css, open_tab, wait }
import ../clip_visits { type_beep, type_time }
import ../visits { open_with, press_each, prompted, start_reading, take_numbers }

with test_tabs

test "an earlier reading of a pair can be used, but only a whole one" {
  tab = open_with("Ana: pero | perro\nAna: perro")
  start_reading(tab)
  press_each(tab, "space p space space f space space")
  tab.click("Cut list")
  expect take_numbers(tab) == "4 5 5"

  tab.click("Takes of line 1.2")
  expect tab.texts(css("dialog .badge")) == ["Not read together", "Fluffed", "Chosen"]
  expect tab.texts(css("dialog .take"))[2] == "Take 3 perro in recording 1"
  expect tab.value("In of take 3") == "5.000"
  expect tab.texts(css("dialog li button")) == ["Play", "Play", "Use", "Play"]
  tab.click("Use take 2")
  expect tab.texts(css("dialog .badge")) == ["Not read together", "Chosen", "Set aside"]
  tab.click("Done")
  expect take_numbers(tab) == "2 3 3"
}

test "asking for one word again sends its whole pair back to the booth" {
  tab = open_with("Ana: pero | perro\nAna: sí")
  start_reading(tab)
  press_each(tab, "space space space")
  tab.click("Cut list")
  tab.click("Takes of line 1.1b")
  tab.click("Ask for a retake")
  tab.press("escape")
  expect take_numbers(tab) == "– – 3"

  tab.click("Booth")
  press_each(tab, "space")
  expect prompted(tab) == "pero"
}

test "overruling the booth from a second window stops the actor in the middle of a pair" {
  set_time_limit(120s)
  actor = open_with("Ana: sí\nAna: pero | perro")
  producer = open_tab("/")
  producer.click("Cut list")
  start_reading(actor)
  press_each(actor, "space space f space")
  expect prompted(actor) == "perro"

  (line, button, numbers, next) =
    each(("1.1", "Ask for a retake", "– – –", "sí"), ("1.2a", "Use take 2", "1 2 3", ""))
  producer.click("Takes of line {line}")
  producer.click(button)
  producer.click("Done")
  wait(300ms)
  expect prompted(actor) == ""

  // The actor's next key mustn't log the second word by itself.
  press_each(actor, "space")
  expect prompted(actor) == next
  expect take_numbers(producer) == numbers and producer.texts(css(".stats dd"))[3] == "4"
}

// Take 1 isn't read together with its partner, 2 and 3 are fluffed, and 4 and 5 are chosen.
fn three_readings() -> BrowserTab {
  tab = open_with("Ana: pero | El perro de San Roque no tiene rabo, porque se lo han cortado.")
  start_reading(tab)
  press_each(tab, "space p space space f space space")
  tab.click("End recording and see the cuts")
  type_beep(tab, "86400")
  tab.click("Takes of line 1.1a")
  tab
}

fn middle_of(tab: BrowserTab, target: Str) -> F64 {
  box = tab.bounding_box(target)
  box.y + box.height / 2.0
}

test "each take is one row on a laptop, and the buttons line up and stay put" {
  set_time_limit(120s)
  tab = three_readings()
  tab.resize(1152, 720)
  before = tab.bounding_box("Play take 1")
  type_time(tab, "In of take 1", "86401.5")
  expect tab.bounding_box("Play take 1") == before
  for number in [2, 4] { expect tab.bounding_box("Play take {number}").x == before.x }

  for number in 1..=5 {
    name = css("dialog .take", text: tab.texts(css("dialog .take"))[number - 1])
    expect tab.bounding_box(name).height < before.height
    for field in ["In of take", "Out of take"] {
      expect (middle_of(tab, "{field} {number}") - middle_of(tab, name)).abs() < 1.0
      expect tab.bounding_box("{field} {number}").x == tab.bounding_box("{field} 1").x
      expect not tab.overflows_horizontally("{field} {number}")
    }
  }

  for button in ["Reset take 1", "Play take 1"] {
    expect (middle_of(tab, button) - middle_of(tab, "In of take 1")).abs() < 1.0
  }
}

test "the dialog fits narrower windows, down to a phone's" {
  set_time_limit(120s)
  tab = three_readings()
  type_time(tab, "In of take 1", "86401.5")
  for width in [360, 481, 768, 1024, 1120] {
    tab.resize(width, 740)
    box = tab.bounding_box(css("dialog"))
    expect box.x >= 0.0 and box.x + box.width <= F64(width)
    expect not tab.overflows_horizontally(css("dialog"))
  }
}
