// The booth, where each key is a step in the session.
import storage
import ./beep { Beep }
import ./course
import ./last_key
import ./rules/clock_jumps { Clocks, Look, has_jumped }
import ./rules/groups { Part }
import ./rules/session { Step }
import ./session_store
import ./wall_clock { WallClock }

// This is saved so that the notice shows in every window, and outlasts a reload.
live saved_cut_short = storage.slot<Int?>("prompter-cut-short", none)

var last_look: Look? = none

// The wall clock in milliseconds, for the timers on the screen. It's set as the page starts.
pub var now = 0

pub live upcoming = session_store.session.upcoming(course.plan)
pub live can_redo = session_store.session.last_kept(course.plan) is not none

// The recording that a jump of the clock ended, until its notice is dismissed.
pub live cut_short = @saved_cut_short.value

pub live rest_seconds_left = match session_store.session.phase {
  :resting(_, until) => max(0, until - @now).ceil_div(1000)
  else => 0
}

// A hidden window's timers may run a minute late, but it hears at once of a key in another.
task keep_time {
  restart on session_store.session

  loop {
    @now = read_clocks().wall
    if not session_store.is_recording { return }
    await sleep(250ms)
  }
}

task pause_if_abandoned {
  restart on @now

  if session_store.session.is_abandoned(@now) { pause() }
}

// If the wall clock has jumped, the recording is ended before anyone is told the time.
pub fn read_clocks() -> Clocks {
  clocks = WallClock.now()

  // This window may not have heard that another has already dealt with the jump.
  if has_jumped(session_store.session, @last_look, clocks) { session_store.catch_up_with_booth() }
  if has_jumped(session_store.session, @last_look, clocks) {
    apply(:stop, clocks.wall, clocks)
    @saved_cut_short.set(session_store.session.recordings.size)
  }

  @last_look = Look(clocks, session_store.session)
  clocks
}

pub fn dismiss_notice() { @saved_cut_short.set(none) }

// A key or a button of the booth was used in this window. A busy page hears of that late, so it
// goes by the event's own time, which is on the steady clock.
pub fn press(step: Step, time_stamp: F64) {
  perform(step, pressed_at: time_stamp.to_int() else panic("an event has a time"))
  last_key.note_here()
}

pub fn leave() {
  if last_key.was_here() { pause() }
}

pub fn perform(step: Step, pressed_at: Int? = none) {
  if step == :start {
    // Another window may have just started the clock, and a second beep would mislead the editor.
    if session_store.is_recording_now() { return }
    Beep.play()
  }

  // A recording is timed from its beep, however long after the key that sounds.
  clocks = read_clocks()
  time = if pressed_at is some(it) and step != :start { clocks.wall_at(it) } else { clocks.wall }
  apply(step, time, clocks)
}

fn apply(step: Step, time: Int, clocks: Clocks) {
  session_store.save_step(step, time)
  @last_look = Look(clocks, session_store.session)
  @now = clocks.wall
}

fn pause() {
  session_store.catch_up()
  if session_store.session.phase is :reading(_) { session_store.save_edit(:pause) }
}

pub fn turn_to(part: Part) { session_store.save_edit(:turn_to(part)) }
