// The course that's being recorded, which is saved in the browser, and all that follows from it.
import storage
import ./rules/cues { Cues }
import ./rules/script { parse }

const sample: Str = embed "sample.txt"

// The area `:unsent` outlasts a crash of the browser.
live saved_text = storage.slot<Text>("prompter-script", sample, area: :unsent)

pub live text = @saved_text.value
pub live is_sample = @text == sample
pub live script = parse(@text)
pub live cues = Cues(@script.phrases(), @script.pairs)

pub fn set_text(new_text: Str) { @saved_text.set(new_text) }
