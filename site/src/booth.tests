import clock { FakeClock }
import random
import test_tabs { wait }
import ./beep { Beep }
import ./rules/clock_jumps { Clocks }
import ./visits { Silence, open_booth, saved_session }
import ./wall_clock { WallClock }

with test_tabs, Beep = Silence {}, Clock = FakeClock()

// Both of its clocks follow a jump of the test's, which the times on the page's events don't. So
// the page seems to handle each event that much later than it happened.
shared data LateClock { opened_at: Int }

LateClock is WallClock {
  fn now(self) -> Clocks {
    wall = Clock.now().ms()
    Clocks { wall, steady: wall - @opened_at }
  }
}

type Control = space | f | main_button | fluff_button

// The milliseconds from one press to the next, or until the page handles one.
const pauses: List<Int> = [0, 80, 299, 300, 450, 1500]

test "presses count and are timed by when they were made, however late they're handled"
    with WallClock = LateClock { opened_at: Clock.now().ms() } {
  set_time_limit(120s)
  var rng = random.new(each(1..=12))
  tab = open_booth("Ana:\n{List.filled_by(30, i => "{i}").join("\n")}")
  var made_at = 0, handled_at = 0, beep_at: Int? = none, prompted_at: Int? = none
  var expected = List<(Int, Int)>()
  for _ in 0..30 {
    (gap, earlier_lag) = (pauses[rng.below(pauses.size)], handled_at - made_at)
    wait(Duration.from_ms(gap))
    made_at += gap
    handled_at = max(handled_at, made_at + pauses[rng.below(pauses.size)])
    Clock.jump_after(0s, Duration.from_ms(handled_at - made_at - earlier_lag))
    match (Control.all[rng.below(Control.all.size)], beep_at, prompted_at) {
      (:main_button, none, _) => tab.click("Beep and start the clock")
      (:main_button, _, none) => tab.click("Start reading")
      (:main_button, _, some(_)) => tab.click("Good take")
      (:fluff_button, _, some(_)) => tab.click("Fluff")
      (:f, _, some(_)) => tab.press("f")
      else => tab.press("space")
    }

    // The beep can't sound until its press is handled.
    beep = beep_at else handled_at
    beep_at = beep
    if made_at - (prompted_at else beep) >= 300 {
      if prompted_at is some(start) { expected.push((start - beep, made_at - beep)) }
      prompted_at = made_at
    }

    expect saved_session(tab).log.takes.map(it => (it.start, it.end)) == expected
    expect (saved_session(tab).phase is :reading(_)) == (prompted_at is not none)
  }
}
