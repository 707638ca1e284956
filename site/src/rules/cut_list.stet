// Maps every lesson line to its chosen take.
import ./cast { Cast }
import ./cues { Cue, Cues, is_whole, keeps_apart }
import ./phrase { Phrase }
import ./script { Line, Pair, Script, parse }
import ./takes { TakeLog, differs_only_in_correction, is_clean }

// `chosen` is a position in the log, or none if the line is missing.
pub data Cut { line: Line, chosen: Size? }

pub fn cut_list(script: Script, log: TakeLog) -> List<Cut> {
  // Every lesson line is listed once, in the script's order.
  claim result.size == script.lines.size
  claim every i, cut in result { cut.line == script.lines[i] }

  // A learner never hears a fluff, or another line's text, voice or delivery.
  claim every cut in result {
    if cut.chosen is some(at) {
      at < log.takes.size
        and log.takes[at].verdict == :kept
        and cut.line.phrase() == log.takes[at].phrase
    }
  }

  // Duplicates share their take.
  claim every a in result {
    every b in result {
      if a.line.phrase() == b.line.phrase() { a.chosen == b.chosen }
    }
  }

  // Either both words of a pair come from one pass, or both are missing.
  claim every pair in script.pairs {
    every a in result {
      every b in result {
        if a.line.phrase() == pair.first and b.line.phrase() == pair.second {
          pass_of(a, log) == pass_of(b, log)
        }
      }
    }
  }

  // A line isn't missing if it was kept in one pass with all that it contrasts with, and its take
  // is from the latest such pass.
  claim every cut in result { has_latest_reading(cut.line, cut.chosen, script.pairs, log) }

  cues = Cues(script.phrases(), script.pairs)
  prove every line in script.lines {
    has_latest_reading(line, chosen_for(line, cues, log), script.pairs, log)
  } by {
    finds_latest_reading(line, cues, script.pairs, log)
  }

  script.lines.map(line => Cut { line, chosen: chosen_for(line, cues, log) })
}

// From the pasted text to the cut list: a row's words all come from one pass, or are all missing.
pub proof fn keeps_each_row_together(text: Str, cast: Cast, log: TakeLog) {
  claim if parse(text, cast: cast) returns script and cut_list(script, log) returns cuts {
    every a in cuts {
      every b in cuts {
        if a.line.row == b.line.row { pass_of(a, log) == pass_of(b, log) }
      }
    }
  }

  if parse(text, cast: cast) returns script and cut_list(script, log) returns cuts {
    prove every later in 0..cuts.size {
      every earlier in 0..later { is_in_step(cuts[earlier], cuts[later], log) }
    } by {
      is_in_step_with_all_before(cuts, later, log)
    }
  }
}

// Correcting or resetting a take changes no line's choice of take.
pub proof fn ignores_corrections(script: Script, after: TakeLog, before: TakeLog, at: Int) {
  require differs_only_in_correction(after.takes, before.takes, at)
  claim if cut_list(script, after) returns cuts and cut_list(script, before) returns earlier {
    cuts == earlier
  }

  prove every cue: Cue {
    every pass: Int {
      is_clean(after.takes, cue, pass) == is_clean(before.takes, cue, pass)
    }
  }

  prove every cue: Cue { after.chosen_pass(cue) == before.chosen_pass(cue) }
  prove every cue: Cue {
    every phrase: Phrase {
      after.chosen_take(cue, phrase) == before.chosen_take(cue, phrase)
    }
  }
}

spec fn is_in_step(earlier: Cut, later: Cut, log: TakeLog) -> Bool {
  earlier.line.row < later.line.row
    or (earlier.line.row == later.line.row and pass_of(earlier, log) == pass_of(later, log))
}

proof fn is_in_step_with_all_before(cuts: [Cut], later: Int, log: TakeLog) {
  require 0 <= later < cuts.size
  require every i in 1..cuts.size { is_in_step(cuts[i - 1], cuts[i], log) }
  claim every earlier in 0..later { is_in_step(cuts[earlier], cuts[later], log) }

  if later > 0 { is_in_step_with_all_before(cuts, later - 1, log) }
}

spec fn pass_of(cut: Cut, log: TakeLog) -> Int? { log.takes.get(try cut.chosen)?.pass }

spec fn has_latest_reading(line: Line, chosen: Size?, pairs: [Pair], log: TakeLog) -> Bool {
  phrase = line.phrase() else return true
  every set: Cue {
    every pass: Int {
      if set.phrases.has(phrase) and is_whole(set, pairs) and is_clean(log.takes, set, pass) {
        chosen is some(at) and log.takes.get(at) is some(it) and it.pass >= pass
      }
    }
  }
}

fn chosen_for(line: Line, cues: Cues, log: TakeLog) -> Size? {
  phrase = try line.phrase()
  log.chosen_take(try cues.cue_of(phrase), phrase)
}

proof fn finds_latest_reading(line: Line, cues: Cues, pairs: [Pair], log: TakeLog) {
  require if line.phrase() is some(phrase) { cues.ids.has(phrase) }
  require every set: Cue {
    if is_whole(set, pairs) { keeps_apart(cues.ids, set) }
  }

  claim has_latest_reading(line, chosen_for(line, cues, log), pairs, log)

  phrase = line.phrase() else return
  cue = cues.cue_of(phrase) else return

  // The line's cue lies within any such set, so a clean reading of the set is one of the cue.
  prove every set: Cue {
    every pass: Int {
      if set.phrases.has(phrase) and is_whole(set, pairs) and is_clean(log.takes, set, pass) {
        is_clean(log.takes, cue, pass)
      }
    }
  }
}
