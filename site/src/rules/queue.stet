// Schedules what's left to read. The queue is worked out from the log each time, so it can't fall
// out of step with the script or the cut list.
import ./cues { Cue }
import ./takes { Take, TakeLog }

// The cues that have no chosen take, in the order to read them from `next_pass` on. A retake comes
// after `gap` other cues, or sooner if there aren't that many.
pub fn waiting(cues: [Cue], log: TakeLog, next_pass: Int, gap: Int) -> List<Cue> {
  // No retake is forgotten, and nothing that has a chosen take is asked for again.
  claim every cue: Cue {
    result.has(cue) == (cues.has(cue) and log.chosen_pass(cue) is none)
  }

  unread = cues.filter(cue => log.chosen_pass(cue) is none)
  retakes = unread.filter(cue => is_retake(cue, log)).sorted_by(cue => latest_pass(cue, log))

  var queue = unread.filter(cue => not is_retake(cue, log))
  for i, retake in retakes {
    invariant every cue: Cue {
      queue.has(cue) == ((unread.has(cue) and not is_retake(cue, log)) or retakes[..i].has(cue))
    }

    due_in = latest_pass(retake, log) + gap + 1 - next_pass

    // Those that are overdue go to the front, with the oldest first.
    position = if due_in < 0 { i } else { due_in }
    queue.insert(min(position, queue.size), retake)
  }

  queue
}

// Whether the cue's latest take was fluffed or rejected.
pub fn is_retake(cue: Cue, log: TakeLog) -> Bool {
  latest_take(cue, log) is some(latest) and latest.verdict != :kept
}

fn latest_pass(cue: Cue, log: TakeLog) -> Int {
  latest_take(cue, log)?.pass else panic("a retake has been read before")
}

fn latest_take(cue: Cue, log: TakeLog) -> read Take? {
  log.takes.last_where(it => cue.phrases.has(it.phrase))
}
