// The history of one cue, for a producer who wants to overrule the booth.
import ./cues { Cue }
import ./takes { TakeLog }

pub table Outcome | label: Str {
  chosen          | "Chosen"
  fluffed         | "Fluffed"
  incomplete      | "Not read together"
  set_aside       | "Set aside"
}

// One pass over the cue. `positions` are those of its takes in the log.
pub data Reading { key pass: Int, positions: List<Size>, outcome: Outcome, can_choose: Bool }

pub fn readings_of(cue: Cue, log: TakeLog) -> List<Reading> {
  var passes = Map<Int, List<Size>>()
  for at, it in log.takes {
    if cue.phrases.has(it.phrase) { passes.get_or_insert(it.pass, []).push(at) }
  }

  passes.map((pass, positions) => {
    outcome = outcome_of(cue, pass, log)
    Reading {
      pass,
      positions,
      outcome,
      can_choose: outcome != :chosen and log.can_choose(cue, pass),
    }
  })
}

fn outcome_of(cue: Cue, pass: Int, log: TakeLog) -> Outcome {
  // A reading is judged by the takes of this cue's words alone.
  spec own = log.takes.filter(it => it.pass == pass and cue.phrases.has(it.phrase))
  claim if result != :chosen {
    (result == :fluffed) == any it in own { it.verdict == :fluffed }
  }

  claim if result is :set_aside | :incomplete {
    (result == :set_aside) == every word in cue.phrases {
      any it in own { it.phrase == word }
    }
  }

  if log.chosen_pass(cue) == pass { return :chosen }
  fluffs = log.takes.filter(it => it.pass == pass and it.verdict == :fluffed)
  if fluffs.any(it => cue.phrases.has(it.phrase)) { return :fluffed }
  if log.can_choose(cue, pass) { :set_aside } else { :incomplete }
}
