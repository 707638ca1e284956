// The recording session, which is saved at every key and shared by all of the page's windows.
import storage
import ./beep { Beep }
import ./course
import ./rules/cues { Cue }
import ./rules/cut_list { cut_list }
import ./rules/groups { Part }
import ./rules/report
import ./rules/session { BeepOffset, Plan, Session, Step }
import ./wall_clock { WallClock }

live saved = storage.slot("prompter-session", Session(), area: :unsent)
live plan = Plan { order: course.order, settings: course.settings }

// The booth's keys and buttons are counted across windows, and each window keeps the number of its
// own last one. A name for each window wouldn't do, since a duplicated tab would go on sharing it.
live latest_press = storage.slot("prompter-latest-press", 0)
live own_press = storage.slot("prompter-own-press", 0, area: :tab)

// The wall clock in milliseconds, for the timers on the screen.
pub var now = WallClock.now()

pub live session = @saved.value
pub live is_unreadable = @saved.is_unreadable
pub live log = @session.log
pub live is_recording = @session.phase is not :stopped
pub live upcoming = @session.upcoming(@plan)
pub live can_redo = @session.last_kept(@plan) is not none
pub live cuts = cut_list(course.script, @log)
pub live rows = report.rows(@cuts, course.cues, @session)
pub live missing_count = @cuts.count(cut => cut.chosen is none)

pub live rest_seconds_left = match @session.phase {
  :resting(_, until) => max(0, until - @now).ceil_div(1000)
  else => 0
}

task keep_time {
  run while @is_recording

  loop {
    @now = WallClock.now()
    await sleep(250ms)
  }
}

task pause_if_abandoned {
  restart on @now

  if @session.is_abandoned(@now) { perform(:pause) }
}

// A key or a button of the booth was used in this window.
pub fn press(step: Step) {
  perform(step)
  @latest_press.change(it => it += 1)
  @own_press.set(@latest_press.value)
}

pub fn leave() {
  @latest_press.read_again()
  if @own_press.value == @latest_press.value { perform(:pause) }
}

pub fn perform(step: Step) {
  if step == :start {
    // Another window may have just started the clock, and a second beep would mislead the editor.
    @saved.read_again()
    if @is_recording { return }
    Beep.play()
  }

  (current_plan, time) = (@plan, WallClock.now())
  @saved.change(it => it.apply(step, current_plan, time))
  @now = time
}

pub fn turn_to(part: Part) { @saved.change(it => it.turn_to(part)) }

pub fn reject(cue: Cue) { @saved.change(it => it.reject(cue)) }

pub fn choose(cue: Cue, pass: Int) { @saved.change(it => it.choose(cue, pass)) }

pub fn place_beep(index: Size, beep_at: BeepOffset) {
  @saved.change(it => it.place_beep(index, beep_at))
}

pub fn replace_session(next: Session) { @saved.set(next) }
