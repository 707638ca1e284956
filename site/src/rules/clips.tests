import json
import ./fixtures { log_of }
import ./script { parse }

// The log's takes are a second each, from the beep on.
fn session_of(passes: Str, beep_at: Int = 0) -> Session {
  json.decode<Session>(
    json.fill(`{"recordings":[{"started_at":0,"beep_at":?}],"log":?}`, beep_at, log_of(passes))
  )
}

// At this rate, a second is 16,000 bytes.
fn mono(samples: Size) -> Wav {
  Wav { format: Format { encoding: :int16, channels: 1, rate: 8000 }, start: 0, samples }
}

fn first_has(wav: Wav?) -> Map<Int, Wav> {
  if wav is some(it) { Map.of([1], recording => (recording, it)) } else { Map() }
}

// The second at which each line's clip starts, or its reason.
fn outcomes(text: Str, passes: Str, wav: Wav?) -> Text {
  (parsed, session) = (parse(text), session_of(passes))
  cuts = cut_list(parsed, session.log)
  sounds = clips_for(cuts, Cues(parsed.phrases(), parsed.pairs), session, first_has(wav))
  sounds
    .map(sound => match sound {
      :ready(it) => "{it.from / 16_000}"
      :lacking(reason) => "{reason.name}"
    })
    .join(" ")
}

test "a line gets the first reason that applies" {
  text = "oops\nAna:\na\nb\nc\na"
  expect outcomes(text, "a, b!, c", none) == "missing no_file missing no_file no_file"
  expect outcomes(text, "a, b!, c", mono(0)) == "missing too_short missing too_short too_short"
  expect outcomes(text, "a, b!, c", mono(23_999)) == "missing 0 missing too_short 0"
  expect outcomes(text, "a, b!, c", mono(24_000)) == "missing 0 missing 2 0"
}

test "a word past the end costs its whole set, through other lessons, and nothing else" {
  text = "# One\nAna: a | b\nAna: x\n# Two\nAna: b | c\n# Three\nAna: a"
  expect outcomes(text, "x, a b c", mono(32_000)) == "1 2 0 2 3 1"
  expect outcomes(text, "x, a b c", mono(31_999))
    == "too_short too_short 0 too_short too_short too_short"
}

test "words that were read together but no longer contrast don't share their fate" {
  expect outcomes("Ana: a\nAna: b", "a b", mono(15_999)) == "0 too_short"
}

test "In and Out are each rounded down to a sample" {
  format = Format { encoding: :int24, channels: 2, rate: 44_100 }
  wav = Wav { format, start: 100, samples: 176_620 }
  expect sound_of(1, session_of("a, b", beep_at: 2005), first_has(wav))
    == :ready(Excerpt { recording: 1, format, from: 100 + 132_520 * 6, to: 100 + 176_620 * 6 })
}

test "the latest time that a backup can have is just past the end" {
  saved = json.encode(session_of("a")).replace(`"end":1000`, `"end":1000000000000000`)
  wav = Wav { ..mono(1_000_000), format: Format { encoding: :float32, channels: 2, rate: 192_000 } }
  expect sound_of(0, json.decode<Session>(saved), first_has(wav)) == :lacking(:too_short)
}
