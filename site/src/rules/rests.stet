// Voice rests, which come by the syllables that each voice has spoken. Times are in milliseconds.
import json { Json }
import ./groups { Group, syllables_in }
import ./phrase { Phrase }
import ./settings { Settings }
import ./syllables

pub data Stint { syllables: Int, last_spoke: Int }

// What each voice has said since it last rested.
pub type Strain { pub readonly stints: Map<Text, Stint> = Map() }
pub Strain is Json

pub fn Strain.new() -> Strain { Strain {} }

// Any silence that's as long as a rest counts as one, such as a pause or another voice's turn.
pub fn Strain.syllables(self, voice: Str, now: Int, settings: Settings) -> Int {
  claim result == match @stints.get(voice) {
    some(it) if now - it.last_spoke < settings.rest_seconds * 1000 => it.syllables
    else => 0
  }

  stint = @stints.get(voice) else return 0
  if now >= stint.last_spoke + settings.rest_ms() { 0 } else { stint.syllables }
}

// When the voice may go on, or none if it needs no rest.
pub fn Strain.rest_ends(self, voice: Str, now: Int, settings: Settings) -> Int? {
  claim (result is none) == (@syllables(voice, now, settings) < settings.syllables_between_rests)
  claim if result is some(end) { end > now }

  if @syllables(voice, now, settings) < settings.syllables_between_rests { return none }
  (try @stints.get(voice)).last_spoke + settings.rest_ms()
}

pub fn Strain.add(edit self, phrase: Phrase, start: Int, end: Int, settings: Settings) {
  spoken = @syllables(phrase.voice, start, settings) + syllables.count(phrase.text)
  @stints[phrase.voice] = Stint { syllables: spoken, last_spoke: end }
}

// Once the clock has been set back, a voice may seem to have spoken in the future.
pub fn Strain.bring_back_to(edit self, now: Int) {
  claim every voice: Text {
    @stints.get(voice)
      == (old @stints.get(voice)).map(was => Stint { ..was, last_spoke: min(was.last_spoke, now) })
  }

  for _, edit stint in @stints { stint.last_spoke = min(stint.last_spoke, now) }
}

pub fn Strain.forget(edit self, voice: Str) { _ = @stints.swap_remove(voice) }

// The first phrase of each cue that a rest will come before, if nobody fluffs or pauses.
pub fn forecast(order: [Group], settings: Settings) -> List<Phrase> {
  if settings.rest_seconds == 0 { return [] }

  var spoken = Map<Text, Int>(), after_rests = List<Phrase>()
  for group in order {
    edit count = spoken.get_or_insert(group.part.voice, 0)
    for cue in group.cues {
      if count >= settings.syllables_between_rests {
        after_rests.push(cue.first())
        count = 0
      }

      count += syllables_in(cue)
    }
  }

  after_rests
}
