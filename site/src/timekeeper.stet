// Tells the time, and ends the recording if the computer's clock jumps.
import storage
import ./rules/clock_jumps { Clocks, Look, has_jumped }
import ./session_store
import ./wall_clock { WallClock }

// The wall clock in milliseconds, for the timers on the screen. It's set as the page starts.
pub var now = 0

var last_look: Look? = none

// This is saved so that the notice shows in every window, and outlasts a reload.
live saved_cut_short = storage.slot<Int?>("prompter-cut-short", none)

// The recording that a jump of the clock ended, until its notice is dismissed.
pub live cut_short = @saved_cut_short.value

pub fn dismiss_notice() { @saved_cut_short.set(none) }

// A hidden window's timers may run a minute late, but it hears at once of a key in another.
task keep_time {
  restart on session_store.session

  loop {
    _ = read_clocks()
    if not session_store.is_recording { return }
    await sleep(250ms)
  }
}

// Gives `act` clocks that have just been checked for a jump.
pub fn with_clocks(act: fn(Clocks)) {
  clocks = read_clocks()
  act(clocks)

  // It may have started a recording, which the next check has to know of.
  @last_look = Look(clocks, session_store.session)
}

// If the wall clock has jumped, the recording is ended before anyone is told the time.
pub fn read_clocks() -> Clocks {
  clocks = WallClock.now()

  // This window may not have heard that another has already dealt with the jump.
  if has_jumped(session_store.session, @last_look, clocks) { session_store.catch_up_with_booth() }
  if has_jumped(session_store.session, @last_look, clocks) {
    session_store.save_step(:stop, clocks.wall)
    @saved_cut_short.set(session_store.session.recordings.size)
  }

  @last_look = Look(clocks, session_store.session)
  @now = clocks.wall
  clocks
}
