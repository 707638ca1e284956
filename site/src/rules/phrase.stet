// A phrase is one thing for an actor to say, however many lessons use it.
import json { Json }
import unicode

// Two lines are duplicates just when their phrases are equal, so nothing else belongs in here.
pub data Phrase { text: Text, voice: Text, note: Text = "" }
pub Phrase is Json

// The voice and its note, as a script has them.
pub fn Phrase.speaker(self) -> Text {
  if @note.is_empty() { @voice } else { "{@voice} ({@note})" }
}

// A voice reads its speeds in this order.
pub table Speed | label: Str {
  natural       | "Natural"
  slow          | "Slow"
  fast          | "Fast"
}

table speed_named(words: Str) -> Speed? {
  "slow" or "slowly" or "very slow" or "very slowly" => :slow
  "fast" or "quickly" or "very fast" or "very quickly" => :fast
  else => none
}

// The speed is one part of the delivery note, as in "slow, warm", so a slow line can never merge
// with a natural one. Only a whole part counts, which keeps "not too slow" from being read as slow.
pub fn Phrase.speed(self) -> Speed {
  for part in unicode.split_where(@note, c => c is ',' | '，') {
    if speed_named(unicode.trim(part).lower_ascii()) is some(speed) { return speed }
  }

  :natural
}

test "the speed comes from a whole part of the note" {
  notes = ["", "slow", "warm, Very Slow", "quickly, annoyed", "not too slow"]
  speeds = notes.map(note => Phrase { text: "Hola", voice: "Ana", note }.speed())
  expect speeds == [:natural, :slow, :slow, :fast, :natural]
}

test "a full-width comma separates a note's parts too" {
  notes = ["slow，warm", "warm，\u{3000}fast, dry", "warm，not too slow"]
  speeds = notes.map(note => Phrase { text: "好", voice: "美", note }.speed())
  expect speeds == [:slow, :fast, :natural]
}
