// What the producer can change on the Cut list. Each is saved as an edit, so none can cost a take.
import ./rules/cues { Cue }
import ./rules/edits { beep_change }
import ./rules/session { BeepOffset, Edge }
import ./session_store { catch_up, save_edit }

pub fn reject(cue: Cue) { save_edit(:reject(cue)) }

pub fn choose(cue: Cue, pass: Int) { save_edit(:choose(cue, pass)) }

pub fn place_beep(recording: Int, beep_at: BeepOffset) {
  save_edit(beep_change(recording, beep_at))
}

// These two are tried first, so that a refusal reaches their caller.
pub fn correct(at: Size, edge: Edge, ms: Int) {
  catch_up()
  var trial = copy session_store.session
  trial.correct(at, edge, ms)
  save_edit(:correct(at, edge, ms))
}

pub fn reset(at: Size) {
  catch_up()
  var trial = copy session_store.session
  trial.reset(at)
  save_edit(:reset(at))
}
