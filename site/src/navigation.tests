import test_tabs { css, open_tab, wait }
import ./visits { open_with, press_each, prompted, start_reading, take_numbers }

with test_tabs

test "the producer can leave the booth while the actor reads in another window" {
  actor = open_with("Ana: uno\nAna: dos")
  producer = open_tab("/")
  producer.click("Booth")
  start_reading(actor)
  producer.click("Cut list")
  expect prompted(actor) == "uno"
  press_each(actor, "space")
  expect take_numbers(producer) == "1 –"

  producer.click("Booth")
  expect prompted(producer) == "dos"
  actor.click("Cut list")
  expect producer.is_visible("Standing by") and take_numbers(actor) == "1 –"
}
