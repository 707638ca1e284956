// The booth: what it will ask for next, and what its keys and buttons do.
import ./beep { Beep }
import ./course
import ./last_key
import ./rules/groups { Part }
import ./rules/session { Step }
import ./session_store { save_edit, save_step }
import ./timekeeper { with_clocks }

pub live upcoming = session_store.session.upcoming(course.plan)
pub live can_redo = session_store.session.last_kept(course.plan) is not none

pub live rest_seconds_left = match session_store.session.phase {
  :resting(_, until) => max(0, until - timekeeper.now).ceil_div(1000)
  else => 0
}

// A key or a button of the booth was used in this window. A busy page hears of that late, so it
// goes by the event's own time, which is on the steady clock.
pub fn press(step: Step, time_stamp: F64) {
  pressed_at = time_stamp.to_int() else panic("an event has a time")
  if step == :start {
    start_recording()
  } else {
    with_clocks(clocks => save_step(step, clocks.wall_at(pressed_at)))
  }

  last_key.note_here()
}

// A recording is timed from its beep, however long after the key that sounds.
pub fn start_recording() {
  // Another window may have just started the clock, and a second beep would mislead the editor.
  if session_store.is_recording_now() { return }
  Beep.play()
  with_clocks(clocks => save_step(:start, clocks.wall))
}

pub fn end_recording() { with_clocks(clocks => save_step(:stop, clocks.wall)) }

pub fn turn_to(part: Part) { save_edit(:turn_to(part)) }

pub fn leave() {
  if last_key.was_here() { pause() }
}

task pause_if_abandoned {
  restart on timekeeper.now

  if session_store.session.is_abandoned(timekeeper.now) { pause() }
}

// Nobody pressed a key for this, so it's an edit, which can't save over another window's take.
fn pause() {
  session_store.catch_up()
  if session_store.session.phase is :reading(_) { save_edit(:pause) }
}
