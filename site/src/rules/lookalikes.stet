// Finds lines that were probably meant to be duplicates. They're only pointed out, and never
// merged, since a comma or an accent may be the very thing that a lesson teaches.
import text_search
import unicode
import ./cues { Cues }
import ./phrase { Phrase }
import ./script { Script }

// Each row is the first that has its phrase.
pub data Spelling { row: Size, phrase: Phrase }
pub data Lookalike { earlier: Spelling, later: Spelling }

pub fn find(script: Script, cues: Cues) -> List<Lookalike> {
  var seen = Set<Phrase>(), firsts = Map<Phrase, Spelling>(), found = List<Lookalike>()
  for line in script.lines {
    phrase = line.phrase() else continue
    if seen.has(phrase) { continue }
    seen.add(phrase)

    later = Spelling { row: line.row, phrase }
    earlier = firsts.get_or_insert(blurred(phrase), later)

    // Words that are marked as contrasting differ on purpose.
    if cues.ids.get(earlier.phrase) != cues.ids.get(phrase) {
      found.push(Lookalike { earlier, later })
    }
  }

  found
}

fn blurred(phrase: Phrase) -> Phrase {
  Phrase { text: bare(phrase.text), voice: bare(phrase.voice), note: bare(phrase.note) }
}

fn bare(text: Str) -> Text {
  var letters = ""
  for c in text_search.fold(text).chars {
    if unicode.is_word_char(c) { letters.push_char(c) }
  }

  letters
}
