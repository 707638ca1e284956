import test_tabs { css, open_tab, wait }
import ./visits { open_with, press_each, prompted, start_reading, take_numbers }

with test_tabs

test "the producer can leave the booth while the actor reads in another window" {
  actor = open_with("Ana: uno\nAna: dos")
  producer = open_tab("/")
  producer.click("Booth")
  start_reading(actor)
  producer.click("Cut list")
  expect prompted(actor) == "uno"
  press_each(actor, "space")
  expect take_numbers(producer) == "1 –"

  producer.click("Booth")
  expect prompted(producer) == "dos"
  actor.click("Cut list")
  expect producer.is_visible("Standing by") and take_numbers(actor) == "1 –"
}

type Act = booth_key | booth_button | other_key | reload | leave(Screen)
type Turns = List<(Bool, Act)> where it.size <= 6

test "leaving pauses the booth just from the window whose key or button was last used" (
  turns: Turns,
) {
  set_time_limit(120s)
  windows = [open_tab("/"), open_tab("/")]
  windows[0].store(:unsent, "prompter-script", `"Ana: a"`)
  windows[1].click("Booth")
  start_reading(windows[0])

  // Both windows leave at the end, so that each run shows which one was last used.
  var last_used = 0, is_reading = true
  for (is_second, act) in turns + [(true, Act.leave(:cuts)), (false, Act.leave(:cuts))] {
    at = if is_second { 1 } else { 0 }
    wait(1s)
    match act {
      :booth_key => windows[at].press(if is_reading { "f" } else { "space" })
      :booth_button => windows[at].click(if is_reading { "Fluff" } else { "Start reading" })
      :other_key => windows[at].press("x")
      :reload => windows[at].reload()
      :leave(to) => {
        for label in [to.label, "Booth"] { windows[at].click(css("[role=tab]", text: label)) }
        if at == last_used and to != :booth { is_reading = false }
      }
    }

    if act is :booth_key | :booth_button { (last_used, is_reading) = (at, true) }
    for window in windows { expect (prompted(window) == "a") == is_reading }
  }
}
