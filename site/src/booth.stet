// The recording session, which is saved at every key and shared by all of the page's windows.
import json
import storage
import ./beep { Beep }
import ./course
import ./rules/clock_jumps { Clocks, Look, has_jumped }
import ./rules/cues { Cue }
import ./rules/cut_list { cut_list }
import ./rules/groups { Part }
import ./rules/report
import ./rules/session { BeepOffset, Edge, Plan, Session, Step, upgraded }
import ./wall_clock { WallClock }

fn read_session(text: Str) -> Session? { upgraded(try json.try_decode<Session>(text)) }

live saved = storage.slot("prompter-session", Session(), from_text: read_session, area: :unsent)
live plan = Plan { order: course.order, settings: course.settings }

// The booth's keys and buttons are counted across windows, and each window keeps the number of its
// own last one. A name for each window wouldn't do, since a duplicated tab would go on sharing it.
live latest_press = storage.slot("prompter-latest-press", 0)
live own_press = storage.slot("prompter-own-press", 0, area: :tab)

// This is saved so that the notice shows in every window, and outlasts a reload.
live saved_cut_short = storage.slot<Int?>("prompter-cut-short", none)

var last_look: Look? = none

// The wall clock in milliseconds, for the timers on the screen. It's set as the page starts.
pub var now = 0

pub live session = @saved.value
pub live is_unreadable = @saved.is_unreadable
pub live log = @session.log
pub live is_recording = @session.phase is not :stopped
pub live upcoming = @session.upcoming(@plan)
pub live can_redo = @session.last_kept(@plan) is not none
pub live cuts = cut_list(course.script, @log)
pub live rows = report.rows(@cuts, course.cues, @session)
pub live missing_count = @cuts.count(cut => cut.chosen is none)

// The recording that a jump of the clock ended, until its notice is dismissed.
pub live cut_short = @saved_cut_short.value

pub live rest_seconds_left = match @session.phase {
  :resting(_, until) => max(0, until - @now).ceil_div(1000)
  else => 0
}

// A hidden window's timers may run a minute late, but it hears at once of a key in another.
task keep_time {
  restart on @session

  loop {
    @now = read_clocks().wall
    if not @is_recording { return }
    await sleep(250ms)
  }
}

task pause_if_abandoned {
  restart on @now

  if @session.is_abandoned(@now) { perform(:pause) }
}

// If the wall clock has jumped, the recording is ended before anyone is told the time.
pub fn read_clocks() -> Clocks {
  clocks = WallClock.now()

  // This window may not have heard that another has already dealt with the jump.
  if has_jumped(@session, @last_look, clocks) { @saved.read_again() }
  if has_jumped(@session, @last_look, clocks) {
    apply(:stop, clocks.wall, clocks)
    @saved_cut_short.set(@session.recordings.size)
  }

  @last_look = Look(clocks, @session)
  clocks
}

pub fn dismiss_notice() { @saved_cut_short.set(none) }

// A key or a button of the booth was used in this window. A busy page hears of that late, so it
// goes by the event's own time, which is on the steady clock.
pub fn press(step: Step, time_stamp: F64) {
  perform(step, pressed_at: time_stamp.to_int() else panic("an event has a time"))
  @latest_press.change(it => it += 1)
  @own_press.set(@latest_press.value)
}

pub fn leave() {
  @latest_press.read_again()
  if @own_press.value == @latest_press.value { perform(:pause) }
}

// This is right even if the window hasn't yet heard of another's beep.
pub fn is_recording_now() -> Bool {
  @saved.read_again()
  @is_recording
}

pub fn perform(step: Step, pressed_at: Int? = none) {
  if step == :start {
    // Another window may have just started the clock, and a second beep would mislead the editor.
    if is_recording_now() { return }
    Beep.play()
  }

  // A recording is timed from its beep, however long after the key that sounds.
  clocks = read_clocks()
  time = if pressed_at is some(it) and step != :start { clocks.wall_at(it) } else { clocks.wall }
  apply(step, time, clocks)
}

fn apply(step: Step, time: Int, clocks: Clocks) {
  current_plan = @plan
  @saved.change(it => it.apply(step, current_plan, time))
  @last_look = Look(clocks, @session)
  @now = clocks.wall
}

pub fn turn_to(part: Part) { @saved.change(it => it.turn_to(part)) }

pub fn reject(cue: Cue) { @saved.change(it => it.reject(cue)) }

pub fn choose(cue: Cue, pass: Int) { @saved.change(it => it.choose(cue, pass)) }

pub fn correct(at: Size, edge: Edge, ms: Int) { @saved.change(it => it.correct(at, edge, ms)) }

pub fn reset(at: Size) { @saved.change(it => it.reset(at)) }

pub fn place_beep(index: Size, beep_at: BeepOffset) {
  @saved.change(it => it.place_beep(index, beep_at))
}

pub fn replace_session(take next: Session) {
  // Whatever recorder was running when a backup was made has stopped since.
  next.apply(:stop, @plan, @now)
  @saved.set(next)
}
