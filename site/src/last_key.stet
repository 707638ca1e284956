// Which window last had a key or a button of the booth used in it.
import storage

// Presses are counted across windows, and each window keeps the number of its own last one. A name
// for each window wouldn't do, since a duplicated tab would go on sharing it.
live latest_press = storage.slot("prompter-latest-press", 0)
live own_press = storage.slot("prompter-own-press", 0, area: :tab)

pub fn note_here() {
  @latest_press.change(it => it += 1)
  @own_press.set(@latest_press.value)
}

pub fn was_here() -> Bool {
  @latest_press.read_again()
  @own_press.value == @latest_press.value
}
