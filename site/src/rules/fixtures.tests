import ./cues { Cues }
import ./groups { Group }
import ./phrase { Phrase }
import ./script
import ./takes { Take, TakeLog, Verdict }

pub fn groups_of(text: Str) -> List<Group> {
  parsed = script.parse(text)
  groups.running_order(Cues(parsed.phrases(), parsed.pairs).all())
}

pub fn by_ana(text: Str) -> Phrase { Phrase { text, voice: "Ana" } }

// Passes are separated by commas, and "!" marks a fluff, as in "a b!, a b".
pub fn log_of(passes: Str) -> TakeLog {
  var log = TakeLog()
  for pass, words in passes.split(',').list() {
    for word in words.words() {
      verdict: Verdict = if word.ends_with("!") { :fluffed } else { :kept }
      phrase = by_ana(word.replace("!", ""))
      start = log.takes.size * 1000
      log.add(Take { phrase, pass, recording: 1, start, end: start + 1000, verdict })
    }
  }

  log
}
