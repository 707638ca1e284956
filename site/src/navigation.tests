import test_tabs { open_tab, wait }
import ./beep { Beep }
import ./visits {
  Silence, open_booth, open_with, press_each, prompted, start_reading, take_numbers,
}

with test_tabs, Beep = Silence {}

test "the producer can leave the booth while the actor reads in another window" {
  actor = open_with("Ana: uno\nAna: dos")
  producer = open_tab("/")
  producer.click("Booth")
  start_reading(actor)
  producer.click("Cut list")
  expect prompted(actor) == "uno"
  press_each(actor, "space")
  expect take_numbers(producer) == "1 –"

  producer.click("Booth")
  expect prompted(producer) == "dos"
  actor.click("Cut list")
  expect producer.is_visible("Standing by") and take_numbers(actor) == "1 –"
}

type Act = booth_key | booth_button | other_key | reload | leave

// Every two acts, by either window. The booth is started before them, and both leave after them.
fn all_turns() -> List<(Int, Act)> {
  acts: List<(Int, Act)> = Act.all.flat_map(act => [(0, act), (1, act)])
  var turns = List<(Int, Act)>()
  for first in acts {
    for second in acts {
      turns.extend([(0, :booth_key), first, second, (1, :leave), (0, :leave)])
    }
  }

  turns
}

test "leaving pauses the booth just from the window whose key or button was last used" {
  set_time_limit(240s)
  windows = [open_booth("Ana: a"), open_booth("Ana: a")]
  windows[0].store(:unsent, "prompter-settings", `{"rest_seconds":0}`)
  start_reading(windows[0])

  var last_used = 0, is_reading = true
  for (at, act) in all_turns() {
    wait(1s)
    match act {
      :booth_key => windows[at].press(if is_reading { "f" } else { "space" })
      :booth_button => windows[at].click(if is_reading { "Fluff" } else { "Start reading" })
      :other_key => windows[at].press("x")
      :reload => windows[at].reload()
      :leave => {
        for label in ["Running order", "Booth"] { windows[at].click(label) }
        if at == last_used { is_reading = false }
      }
    }

    if act is :booth_key | :booth_button { (last_used, is_reading) = (at, true) }
    for window in windows { expect (prompted(window) == "a") == is_reading }
  }
}
