// Maps every lesson line to its chosen take.
import ./cues { Cues }
import ./script { Line, Script }
import ./takes { TakeLog }

// `chosen` is a position in the log, or none if the line is missing.
pub data Cut { line: Line, chosen: Size? }

pub fn cut_list(script: Script, log: TakeLog) -> List<Cut> {
  // Every lesson line is listed once, in the script's order.
  claim result.size == script.lines.size
  claim every i, cut in result { cut.line == script.lines[i] }

  // A learner never hears a fluff, or another line's text, voice or delivery.
  claim every cut in result {
    if cut.chosen is some(at) {
      at < log.takes.size
        and log.takes[at].verdict == :kept
        and cut.line.phrase() == log.takes[at].phrase
    }
  }

  // Duplicates share their take.
  claim every a in result {
    every b in result {
      if a.line.phrase() == b.line.phrase() { a.chosen == b.chosen }
    }
  }

  // Either both words of a pair come from one pass, or both are missing.
  claim every pair in script.pairs {
    every a in result {
      every b in result {
        if a.line.phrase() == pair.first and b.line.phrase() == pair.second {
          pass_of(a, log) == pass_of(b, log)
        }
      }
    }
  }

  cues = Cues(script.phrases(), script.pairs)
  script.lines.map(line => Cut { line, chosen: chosen_for(line, cues, log) })
}

spec fn pass_of(cut: Cut, log: TakeLog) -> Int? { log.takes.get(try cut.chosen)?.pass }

fn chosen_for(line: Line, cues: Cues, log: TakeLog) -> Size? {
  phrase = try line.phrase()
  log.chosen_take(try cues.cue_of(phrase), phrase)
}
