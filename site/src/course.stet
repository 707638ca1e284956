// The course that's being recorded, which is saved in the browser, and all that follows from it.
import storage
import ./rules/cast { Cast }
import ./rules/cues { Cues }
import ./rules/groups
import ./rules/phrase { Phrase }
import ./rules/script { parse, with_line_feeds }
import ./rules/session { Plan }
import ./rules/settings { Settings, default_settings }

const sample: Str = embed "sample.txt"

// The area `:unsent` outlasts a crash of the browser.
live saved_text = storage.slot<Text>("prompter-script", sample, area: :unsent)
live saved_cast = storage.slot<Text>("prompter-cast", "", area: :unsent)
live saved_settings = storage.slot("prompter-settings", default_settings, area: :unsent)

pub live text = with_line_feeds(@saved_text.value)
pub live cast_text = @saved_cast.value
pub live is_sample = @text == sample
pub live script = parse(@text, cast: Cast(@cast_text))
pub live cues = Cues(@script.phrases(), @script.pairs)
pub live order = groups.running_order(@cues.all())
pub live settings = @saved_settings.value
pub live plan = Plan { order: @order, settings: @settings }

live labels = @script.labels()

pub fn labels_of(phrase: Phrase) -> List<Text> { @labels.get(phrase) else [] }

pub fn set_settings(new_settings: Settings) { @saved_settings.set(new_settings) }

pub fn set_text(new_text: Str) { @saved_text.set(new_text) }

pub fn set_cast(typed: Str) { @saved_cast.set(typed) }
