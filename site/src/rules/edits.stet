// Changes to the session that are made outside the booth, and how each is made to it just once.
// ../session_store.stet says how they're saved, and so how the windows agree.
import format { Flat }
import json { Json }
import ./cues { Cue }
import ./groups { Part }
import ./session { BeepOffset, Edge, Session }
import ./takes { Take }

pub type Change =
  | correct(at: Size, edge: Edge, ms: Int)
  | reset(at: Size)
  | place_beep(index: Size, beep_at: BeepOffset)
  | choose(cue: Cue, pass: Int)
  | reject(cue: Cue)
  | turn_to(Part)
  | pause

// Saved edits count recordings from 0. Only this and `make` know that.
pub fn beep_change(recording: Int, beep_at: BeepOffset) -> Change {
  :place_beep(Size(recording - 1), beep_at)
}

// `turn` is later than that of every edit that its window knew of.
pub data Edit { id: Text, course_id: Text, turn: Int, change: Change }

pub Edit is Json {
  is_saved = true
  course_id as "course"
}

// What the booth saves.
pub data Ledger {
  session: Flat<Session>,
  // This is new whenever the session is replaced, so that a late edit can't land in another.
  course_id: Text = "",
  // The edits that have had their turn, and whether each was kept.
  settled: Map<Text, Bool> = Map(),
}

pub Ledger is Json { course_id as "course" }

pub fn Ledger.awaits(self, it: Edit) -> Bool {
  it.course_id == @course_id and not @settled.has(it.id)
}

// Gives each edit its turn, in an order that's the same in every window.
pub fn Ledger.settle(edit self, edits: [Edit]) {
  claim has_same_takes(@session.value, old @session.value)
  claim @course_id == old @course_id
  claim every it in edits { not @awaits(it) }

  for it in edits.sorted_by(it => (it.turn, it.id[..])) {
    if not @awaits(it) { continue }
    @settled[it.id] = make(edit @session.value, it.change) catch _ { false }
  }
}

// Returns false or fails, with nothing changed, if the change doesn't fit the session.
fn make(edit session: Session, change: Change) -> Bool {
  match change {
    :correct(at, _, _) | :reset(at) if at >= session.log.takes.size => return false
    :place_beep(index, _) if index >= session.recordings.size => return false
    :correct(at, edge, ms) => session.correct(at, edge, ms)
    :reset(at) => session.reset(at)
    :place_beep(index, beep_at) => session.place_beep(index + 1, beep_at)
    :choose(cue, pass) => session.choose(cue, pass)
    :reject(cue) => session.reject(cue)
    :turn_to(part) => session.turn_to(part)
    :pause => session.pause()
  }

  true
}

// Every take is still there, with its number, its words and the times that the booth logged.
spec fn has_same_takes(after: Session, before: Session) -> Bool {
  after.log.takes.size == before.log.takes.size and every i, was in before.log.takes {
    Take { ..after.log.takes[i], verdict: was.verdict, corrected: was.corrected } == was
  }
}
