// What can be done in the booth just now. The keys and the buttons both come from this list.
import unicode
import widgets/shortcuts { Command }
import ./booth
import ./rules/session { Step }
import ./session_store

const start = Command { id: Step.start, label: "Beep and start the clock", keys: "space" }
const go = Command { id: Step.go, label: "Start reading", keys: "space" }
const keep = Command { id: Step.keep, label: "Good take", keys: "space" }
const fluff = Command { id: Step.fluff, label: "Fluff", keys: "f" }
const skip = Command { id: Step.skip, label: "Skip", keys: "s" }
const pause = Command { id: Step.pause, label: "Pause", keys: "p" }
const redo_last = Command { id: Step.redo_last, label: "Retake the last", keys: "r" }
const cut_rest_short = Command { id: Step.cut_rest_short, label: "Stop resting", keys: "s" }

live for_phase: List<Command<Step>> = match session_store.session.phase {
  :reading(_) => [keep, fluff, skip, pause]
  _ if booth.upcoming.is_empty() => []
  :stopped => [start]
  // Space does nothing yet, or someone who's in a rhythm would run straight through the rest.
  :resting(_, _) if booth.rest_seconds_left > 0 => [cut_rest_short]
  :standby | :resting(_, _) => [go]
}

pub live commands = if session_store.is_recording and booth.can_redo {
  @for_phase + [redo_last]
} else {
  @for_phase
}

// Finds the step that a key stands for, if any, and passes it to the booth.
pub fn handle(event: KeyEvent) {
  step = step_for(event, @commands) else return

  // If the focus stayed on the row of tabs, a stray arrow key would leave the booth.
  Window.focus("booth")

  // A key that's held down mustn't pass phrases that nobody has read.
  if not event.repeat { booth.press(step, event.time_stamp) }
}

// Each command is a single key, so the listener has nothing to remember.
fn step_for(event: KeyEvent, offered: [Command<Step>]) -> Step? {
  var listener = shortcuts.Listener()
  listener.press(KeyEvent { ..event, key: latin_key(event) }, offered)
}

// The keyboard may be set to the course's alphabet, and then a key goes by its place.
fn latin_key(event: KeyEvent) -> Text {
  is_other_alphabet = event.key.chars.any(c => unicode.script(c) is not (:latin | :common))
  match event.code.strip_prefix("Key") {
    some(letter) if is_other_alphabet => letter.lower_ascii()
    else => event.key
  }
}
