// The recording session, which is saved at every key and shared by all of the page's windows.
import format { Flat }
import json
import page
import storage
import widgets/toasts
import ./beep { Beep }
import ./course
import ./edit_store
import ./last_key
import ./rules/clock_jumps { Clocks, Look, has_jumped }
import ./rules/cues { Cue }
import ./rules/edits { Change, Edit, Ledger }
import ./rules/groups { Part }
import ./rules/session { BeepOffset, Edge, Plan, Session, Step, upgraded }
import ./wall_clock { WallClock }

// A key that comes this soon after another window's Use or Ask for a retake still logs its take.
const notice_to_actor = 300ms

// Each edit that's removed wakes the other windows, so a thousand at once would freeze them.
const edits_tidied_at_once = 20

fn read_ledger(text: Str) -> Ledger? {
  found = try json.try_decode<Ledger>(text)
  Ledger { ..found, session: Flat(upgraded(found.session.value)) }
}

live saved = storage.slot(
  "prompter-session",
  Ledger { session: Flat(Session()) },
  from_text: read_ledger,
  area: :unsent,
)

live other_windows = storage.watch(edit_store.prefix, on.outside_change: hear_edits())
live waiting_edits = edit_store.all.filter(it => @saved.value.awaits(it))
live ledger = settled(@saved.value, @waiting_edits)
live plan = Plan { order: course.order, settings: course.settings }

// This is saved so that the notice shows in every window, and outlasts a reload.
live saved_cut_short = storage.slot<Int?>("prompter-cut-short", none)

var last_look: Look? = none

// The ids of the edits that were made in this window.
var own_edits: List<Text> = []
live lost_edits = @own_edits.filter(id => @ledger.settled.get(id) == false)

// The wall clock in milliseconds, for the timers on the screen. It's set as the page starts.
pub var now = 0

pub live session = @ledger.session.value
pub live is_unreadable = @saved.is_unreadable
pub live log = @session.log
pub live is_recording = @session.phase is not :stopped
pub live upcoming = @session.upcoming(@plan)
pub live can_redo = @session.last_kept(@plan) is not none

// The recording that a jump of the clock ended, until its notice is dismissed.
pub live cut_short = @saved_cut_short.value

pub live rest_seconds_left = match @session.phase {
  :resting(_, until) => max(0, until - @now).ceil_div(1000)
  else => 0
}

// A hidden window's timers may run a minute late, but it hears at once of a key in another.
task keep_time {
  restart on @session

  loop {
    @now = read_clocks().wall
    if not @is_recording { return }
    await sleep(250ms)
  }
}

task pause_if_abandoned {
  restart on @now

  if @session.is_abandoned(@now) { pause() }
}

task report_lost_edits {
  run while not @lost_edits.is_empty()

  message =
    "The change that you just made wasn’t kept, because it clashed with one in another window."
  toasts.show(message, kind: :error, duration: 0s)
  lost = copy @lost_edits
  @own_edits.retain(id => not lost.has(id))
}

action hear_edits() {
  skip if running

  if @session.phase is :reading(_)
      and edit_store.unheard().any(it => it.change is :choose(_, _) | :reject(_)) {
    await sleep(notice_to_actor)
  }

  edit_store.read_again()
}

fn settled(take last_save: Ledger, waiting: [Edit]) -> Ledger {
  last_save.settle(waiting)
  last_save
}

// If the wall clock has jumped, the recording is ended before anyone is told the time.
pub fn read_clocks() -> Clocks {
  clocks = WallClock.now()

  // This window may not have heard that another has already dealt with the jump.
  if has_jumped(@session, @last_look, clocks) { @saved.read_again() }
  if has_jumped(@session, @last_look, clocks) {
    apply(:stop, clocks.wall, clocks)
    @saved_cut_short.set(@session.recordings.size)
  }

  @last_look = Look(clocks, @session)
  clocks
}

pub fn dismiss_notice() { @saved_cut_short.set(none) }

// A key or a button of the booth was used in this window. A busy page hears of that late, so it
// goes by the event's own time, which is on the steady clock.
pub fn press(step: Step, time_stamp: F64) {
  perform(step, pressed_at: time_stamp.to_int() else panic("an event has a time"))
  last_key.note_here()
}

pub fn leave() {
  if last_key.was_here() { pause() }
}

// This is right even if the window hasn't yet heard of another's beep.
pub fn is_recording_now() -> Bool {
  @saved.read_again()
  @is_recording
}

pub fn perform(step: Step, pressed_at: Int? = none) {
  if step == :start {
    // Another window may have just started the clock, and a second beep would mislead the editor.
    if is_recording_now() { return }
    Beep.play()
  }

  // A recording is timed from its beep, however long after the key that sounds.
  clocks = read_clocks()
  time = if pressed_at is some(it) and step != :start { clocks.wall_at(it) } else { clocks.wall }
  apply(step, time, clocks)
}

fn apply(step: Step, time: Int, clocks: Clocks) {
  // An edit that this window hasn't shown yet will come after the step, so it can't cost a take.
  (current_plan, heard) = (@plan, copy edit_store.all)
  done = heard.filter(it => @saved.value.settled.has(it.id))
  @saved.change(it => {
    it.settle(heard)
    it.session.value.apply(step, current_plan, time)
  })

  if not @saved.has_failed {
    edit_store.remove(done[..min(done.size, edits_tidied_at_once)])
  }

  @last_look = Look(clocks, @session)
  @now = clocks.wall
}

// Reads all that has been saved, even if this window hasn't yet been told of it.
fn catch_up() {
  @saved.read_again()
  edit_store.read_again()
}

fn amend(take change: Change) {
  catch_up()
  (id, turn) = (page.uuid(), (edit_store.all.map(it => it.turn).max() else 0) + 1)
  edit_store.add(Edit { id, course: @ledger.course, turn, change })
  @own_edits.push(id)
}

fn pause() {
  catch_up()
  if @session.phase is :reading(_) { amend(:pause) }
}

pub fn turn_to(part: Part) { amend(:turn_to(part)) }

pub fn reject(cue: Cue) { amend(:reject(cue)) }

pub fn choose(cue: Cue, pass: Int) { amend(:choose(cue, pass)) }

// These two are tried first, so that a refusal reaches their caller.
pub fn correct(at: Size, edge: Edge, ms: Int) {
  catch_up()
  var trial = copy @session
  trial.correct(at, edge, ms)
  amend(:correct(at, edge, ms))
}

pub fn reset(at: Size) {
  catch_up()
  var trial = copy @session
  trial.reset(at)
  amend(:reset(at))
}

pub fn place_beep(index: Size, beep_at: BeepOffset) { amend(:place_beep(index, beep_at)) }

pub fn replace_session(take next: Session) {
  // Whatever recorder was running when a backup was made has stopped since.
  next.apply(:stop, @plan, @now)
  @saved.set(Ledger { session: Flat(next), course: page.uuid() })
  if not @saved.has_failed { edit_store.remove(edit_store.all) }
}
