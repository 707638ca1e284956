// Notices that the computer's clock has been changed under a recording. Times are in milliseconds.
import ./session { Session }

const largest_ignored_jump_ms = 1000

// The wall clock can be set. The steady one can't, but each window has its own, until it's
// reloaded.
pub data Clocks { wall: Int, steady: Int }

// What the wall clock showed at an earlier moment of the steady one.
pub fn Clocks.wall_at(self, steady: Int) -> Int { @wall - (@steady - steady) }

// What a window last saw: its clocks, and when each recording had started.
pub data Look { clocks: Clocks, beeps: List<Int> }

pub fn Look.new(clocks: Clocks, session: Session) -> Look {
  Look { clocks, beeps: beeps_of(session) }
}

fn beeps_of(session: Session) -> List<Int> { session.recordings.map(it => it.started_at) }

// `last` is none in a window that has just opened.
pub fn has_jumped(session: Session, last: Look?, now: Clocks) -> Bool {
  spec is_running = session.phase is not :stopped
  spec is_seen = last is some(look)
    and look.beeps == session.recordings.map(it => it.started_at)
    and not (-1000 <= (now.wall - look.clocks.wall) - (now.steady - look.clocks.steady) <= 1000)
  claim if is_running and is_seen { result }
  claim if is_running and last is none and is_logged_after(session, now.wall) { result }

  // A recording is never ended without a sign that the clock has moved.
  claim if result {
    is_running
      and (is_seen or is_logged_after(session, now.wall) or is_prompted_after(session, now.wall))
  }

  if session.phase is :stopped { return false }

  // No clock is needed to see this, so it also catches a session that comes back after a crash.
  latest = now.wall + largest_ignored_jump_ms
  if is_logged_after(session, latest) or is_prompted_after(session, latest) { return true }

  look = last else return is_logged_after(session, now.wall)

  // A hidden window may look late, when another has already seen the jump and beeped again.
  if look.beeps != beeps_of(session) { return false }
  ((now.wall - now.steady) - (look.clocks.wall - look.clocks.steady)).abs()
    > largest_ignored_jump_ms
}

// Whether the latest recording's beep, or its last take, comes after this time.
fn is_logged_after(session: Session, time: Int) -> Bool {
  claim if session.recordings.last() is some(file) {
    result
      == (file.started_at > time
        or (session.log.takes.last() is some(it)
          and it.recording == session.recordings.size
          and file.started_at + it.end > time))
  }

  session.recordings.last() is some(file) and file.started_at + session.latest_end() > time
}

fn is_prompted_after(session: Session, time: Int) -> Bool {
  session.phase is :reading(prompt)
    and session.recordings.last() is some(file)
    and file.started_at + prompt.start > time
}
