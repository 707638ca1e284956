test "the F key marks a fluff on a Russian keyboard" {
  expect step_for(KeyEvent { key: "а", code: "KeyF" }, [keep, fluff]) == :fluff
}

const lettered = [fluff, skip, pause, redo_last]
const places: List<Text> = ["KeyF", "KeyS", "KeyP", "KeyR"]

// `letters` are what a layout types with the keys that are F, S, P and R on a US one.
fn steps_for(letters: Str, ctrl: Bool = false) -> List<Step?> {
  keys = letters.words().list()
  List.filled_by(
    keys.size,
    i => step_for(KeyEvent { key: keys[i], code: places[i], ctrl }, lettered),
  )
}

test "every key works in every alphabet, and is left to the browser with Ctrl" {
  letters = each(
    "f s p r",
    "а ы з к",
    "А Ы З К",
    "φ σ π ρ",
    "ب س ح ق",
    "כ ד פ ר",
    "\u{093f} \u{0947} ज ी",
    "ด ห ย พ",
    "ㄹ ㄴ ㅔ ㄱ",
  )
  expect steps_for(letters) == [:fluff, :skip, :pause, :redo_last]
  expect steps_for(letters, ctrl: true) == [none, none, none, none]
}

test "a Latin layout, such as Dvorak or Turkish F, goes by its own letters" {
  expect steps_for("u o l p") == [none, none, none, :pause]
  expect steps_for("a i p ı") == [none, none, :pause, none]
}
