import test_tabs { BrowserTab, css }
import ../visits { open_booth, press_each, prompted, start_reading }

with test_tabs

// Each of the words is paired with the next, on a row of its own.
fn chain(words: [Text]) -> Text {
  List.filled_by(words.size - 1, i => "Ana: {words[i]} | {words[i + 1]}").join("\n")
}

fn is_in_view(tab: BrowserTab, target: Str, width: Int, height: Int) -> Bool {
  box = tab.bounding_box(target)
  box.x >= 0
    and box.y >= 0
    and box.x + box.width <= F64(width)
    and box.y + box.height <= F64(height)
}

const word_to_read = ".words [aria-current=true]"

test "each of a set's 81 words is in view when it's prompted, and so is its button" {
  set_time_limit(120s)
  (width, height) = each((1280, 800), (390, 844))
  words = List.filled_by(81, i => "word{i + 1}")
  tab = open_booth(chain(words))
  tab.resize(width, height)
  start_reading(tab)
  for word in words {
    expect prompted(tab) == word and is_in_view(tab, css(word_to_read), width, height)
    expect is_in_view(tab, "Good take", width, height)
    press_each(tab, "space")
  }

  expect tab.is_visible("That’s a wrap")
}

test "whatever a set's words are, the one to read is in view, even in a window that only watches" {
  set_time_limit(120s)
  (count, stem) = each(
    (6, "请问火车站在哪"),
    (10, "请问火车站在哪里？".repeat(8)),
    (10, "¿Dónde está la estación de tren? ".repeat(8)),
  )
  words = List.filled_by(count, i => "{stem}{i}")
  (producer, actor) = (open_booth(chain(words)), open_booth(chain(words)))

  // A notice about the clock leaves the booth less room.
  actor.store(:local, "prompter-cut-short", "1")
  start_reading(producer)
  for i, word in words {
    sizes = [(1280, 800), (390, 844)]
    (width, height) = sizes[i % 2]
    expect prompted(actor) == word and is_in_view(actor, css(word_to_read), width, height)

    (new_width, new_height) = sizes[(i + 1) % 2]
    actor.resize(new_width, new_height)
    expect is_in_view(actor, css(word_to_read), new_width, new_height)
    press_each(producer, "space")

    // This is ignored as a double press, but it does move the focus.
    if i > count / 2 { actor.press("space") }
  }
}
