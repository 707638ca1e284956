// What's done to a session that's read from a backup or from the browser's storage.
part of session

// Sums of numbers this size can't overflow, and no real time or count comes near it.
const largest_number = 1_000_000_000_000_000

// Whether the numbers that have no limit of their own are small enough to work with.
pub fn Session.is_workable(self) -> Bool {
  var numbers = @recordings.map(it => it.started_at)
  for it in @log.takes { numbers.extend([it.pass, it.start, it.end, it.span().end]) }
  for _, it in @strain.stints { numbers.extend([it.syllables, it.last_spoke]) }
  match @phase {
    :reading(prompt) => numbers.extend([prompt.pass, prompt.start])
    :resting(_, until) => numbers.push(until)
    :stopped | :standby => {}
  }

  // Passes and counts grow with what's read, so the limit does too, and the next backup opens.
  limit = largest_number + @log.takes.sum(it => syllables.count(it.phrase.text))
  numbers.all(number => -limit <= number <= limit)
}

// A session goes through this as it's read, so that an earlier page's takes still find their lines.
// It isn't a new version of the type, since a window that had that page open couldn't read one.
pub fn upgraded(saved: Session) -> Session {
  claim result.log.takes.size == saved.log.takes.size
  claim every i, was in saved.log.takes {
    Take { ..result.log.takes[i], phrase: was.phrase } == was
      and result.log.takes[i].phrase.text == was.phrase.text
  }

  Session { ..saved, log: saved.log.with_phrases(with_note_split) }
}

// The page used to take a note in full-width brackets for part of the voice. This gives a phrase
// that was saved then as its row reads now.
fn with_note_split(saved: Phrase) -> Phrase {
  claim result.text == saved.text
  claim saved.voice.contains("（") or result == saved

  if not saved.voice.contains("（") or not saved.note.is_empty() { return saved }
  speaker = read_speaker(saved.voice, Cast {}) catch _ { return saved }
  Phrase { ..saved, voice: speaker.voice, note: speaker.note }
}
