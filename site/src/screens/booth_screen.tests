import test_tabs { css, open_tab, wait }
import ../visits { open_with, press_each, prompted, start_reading }

with test_tabs

test "the booth shows the phrase, its note, its take and what's around it" {
  tab = open_with("Ana (warm): Hola.\nAna: Mañana.\nAna (warm): Hola.\nLuis (slow): Sí.")
  start_reading(tab)
  expect prompted(tab) == "Hola."
  expect tab.texts(css(".slate span, .note, .next bdi"))
    == ["Take 1", "Used 2 times", "warm", "Mañana."]

  press_each(tab, "space")
  expect tab.texts(css(".meters > *"))
    == ["2 of 4 lesson lines covered", "Ana · Natural", "2 of 600 syllables before a rest"]
  expect tab.texts(css(".last > *")) == ["Take 1 kept", "Hola."]
  expect tab.attribute(css(".strain progress"), "value") == "2"
  expect tab.texts(css(".on-air")) == ["Recording 1 · 0:02"]

  press_each(tab, "space")
  expect tab.is_visible("Luis, at a slow pace")
  expect tab.attribute(css(".meters > :first-child progress"), "value") == "3"
  press_each(tab, "space space")
  expect tab.is_visible("That’s a wrap")
}

test "one key fluffs a word, and brings its whole pair back" {
  tab = open_with("Ana:\npero | perro\nuno\ndos\ntres")
  start_reading(tab)
  press_each(tab, "space f")
  expect tab.texts(css(".last > *")) == ["Take 2 fluffed", "perro"]
  press_each(tab, "space space")
  expect prompted(tab) == "pero"
  expect tab.texts(css(".slate span")) == ["Take 5", "Retake", "Contrast, 1 of 2"]
  press_each(tab, "space")
  expect prompted(tab) == "perro"
}

test "with no gap, a fluff is retaken at once" {
  tab = open_with("Ana:\nuno\ndos")
  tab.click("Running order")
  tab.type(css("#retake-gap"), "0")
  start_reading(tab)
  press_each(tab, "f")
  expect prompted(tab) == "uno"
}

test "a rest holds the booth until it's over" {
  tab = open_with("Ana:\nmañana\nuno")
  tab.click("Running order")
  tab.type(css("#rest-after"), "3")
  tab.type(css("#rest-seconds"), "5")
  start_reading(tab)
  press_each(tab, "space space")
  expect tab.texts(css(".breath, .stage h1")) == ["4", "Rest your voice, Ana"]
  wait(4s)
  expect tab.is_visible("Ready when you are")
  tab.press("space")
  expect prompted(tab) == "uno" and tab.is_visible("0 of 3 syllables before a rest")
}

test "the booth wraps if the last fluff is used during a rest" {
  tab = open_with("Ana: mañana")
  tab.click("Running order")
  tab.type(css("#rest-after"), "3")
  start_reading(tab)
  press_each(tab, "f")
  for button in ["Cut list", "Takes of line 1.1", "Use take 1", "Done", "Booth"] {
    tab.click(button)
  }

  expect tab.texts(css(".stage h1")) == ["That’s a wrap"]
}

test "whatever it was doing, the booth wraps once nothing is left to read" {
  set_time_limit(120s)
  (keys, pause) = each(("s", 0s), ("p", 0s), ("f", 0s), ("f", 3s), ("f s", 0s))
  tab = open_tab("/")
  tab.store(:unsent, "prompter-script", `"Ana:\nsí\nmañana\nLuis: no"`)
  tab.store(:unsent, "prompter-settings", `{"syllables_between_rests":3,"rest_seconds":2}`)
  start_reading(tab)
  press_each(tab, "space {keys}")
  wait(pause)
  expect not tab.is_visible("That’s a wrap")

  tab.store(:unsent, "prompter-script", `"Ana: sí"`)
  expect tab.texts(css(".stage h1")) == ["That’s a wrap"]

  // A fluff leaves nothing to take back.
  can_redo = not keys.starts_with("f")
  expect tab.is_visible("End recording") and tab.is_visible("Retake the last") == can_redo
  expect tab.count(css(".controls button")) == if can_redo { 2 } else { 1 }
}

test "a key that's doubled or held down passes only one phrase" {
  tab = open_with("Ana:\nuno\ndos\ntres")
  start_reading(tab)
  press_each(tab, "space")
  tab.key_down("space")
  wait(1s)
  tab.key_repeat("space")
  tab.key_up("space")
  expect prompted(tab) == "dos"
}

test "a doubled Space on a voice's last phrase doesn't prompt the next voice" {
  tab = open_with("Ana: uno\nLuis: dos")
  start_reading(tab)
  press_each(tab, "space")
  tab.press("space")
  expect prompted(tab) == "" and tab.is_visible("Luis, at a natural pace")
  press_each(tab, "space")
  expect prompted(tab) == "dos"
}

test "Space keeps a take even if the Fluff button has the focus" {
  tab = open_with("Ana:\nuno\ndos\ntres")
  start_reading(tab)
  wait(1s)
  tab.click("Fluff")
  wait(1s)
  tab.key_down("space")
  wait(1s)
  tab.key_up("space")
  expect tab.texts(css(".last > *")) == ["Take 2 kept", "dos"]
}

test "a take can be taken back, and a skipped phrase can be brought back" {
  tab = open_with("Ana:\nuno\ndos")
  start_reading(tab)
  press_each(tab, "space r s")
  expect prompted(tab) == "uno"
  press_each(tab, "space")
  expect tab.is_visible("1 line is still missing")
  tab.click("Bring back what was skipped")
  press_each(tab, "space")
  expect prompted(tab) == "dos"
}

test "leaving the booth pauses it, and its keys do nothing elsewhere" {
  tab = open_with("Ana: pero | perro")
  start_reading(tab)
  press_each(tab, "space")
  tab.click("Running order")
  press_each(tab, "space space")
  tab.click("Booth")
  tab.press("space")
  expect prompted(tab) == "pero" and tab.is_visible("Take 2")
}

test "a group can be recorded out of turn, and is then ticked off" {
  tab = open_with("Ana: uno\nLuis: dos\nAna: tres")
  tab.click("Running order")
  tab.click("Record Luis · Natural")
  press_each(tab, "space space space")
  tab.click("Running order")
  expect tab.texts(css(".cue.recorded .spoken")) == ["dos"]

  tab.click("Record Ana · Natural")
  press_each(tab, "space space")
  tab.click("Running order")
  expect tab.texts(css("section header .end")) == ["Record", "Done"]
}

test "the clock runs through a reload, and a second window shows the same prompt" {
  tab = open_with("Ana:\nuno\ndos")
  start_reading(tab)
  other = open_tab("/")
  other.click("Booth")
  tab.reload()
  press_each(tab, "space")
  expect prompted(tab) == "dos" and prompted(other) == "dos"
  expect tab.texts(css(".on-air")) == ["Recording 1 · 0:02"]

  // The actor and the producer have both reached for the key.
  other.press("space")
  expect prompted(tab) == "dos"
}

test "a prompt that's left for five minutes is put away" {
  tab = open_with("Ana: uno")
  start_reading(tab)
  tab.close()
  wait(5m)
  later = open_tab("/")
  later.click("Booth")
  expect later.is_visible("Standing by")
}

test "no other button slides under a finger that has been tapping Good take" {
  tab = open_with("Ana: uno")
  start_reading(tab)
  place = tab.bounding_box("Good take")
  press_each(tab, "space")
  expect not tab.bounding_box("Retake the last").overlaps(place)
}

test "a recording that was never ended is questioned the next day" {
  tab = open_with("Ana: uno")
  start_reading(tab)
  tab.close()
  wait(20h)
  later = open_tab("/")
  later.click("Booth")
  expect later.is_visible("Is the recorder still running?")
  later.click("End recording")
  later.press("space")
  expect later.is_visible("Standing by") and later.is_visible("Recording 2 · 0:00")
}
