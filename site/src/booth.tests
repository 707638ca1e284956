import clock { FakeClock }
import test_tabs { BrowserTab, wait }
import ./beep { Beep }
import ./visits { Silence, open_booth }

with test_tabs, Beep = Silence {}, Clock = FakeClock()

// Both of its clocks follow a jump of the test's, which the times on the page's events don't. So
// the page seems to handle each event that much later than it happened.
shared data LateClock { opened_at: Int }

LateClock is WallClock {
  fn now(self) -> Clocks {
    wall = Clock.now().ms()
    Clocks { wall, steady: wall - @opened_at }
  }
}

fn saved_session(tab: BrowserTab) -> Session {
  json.decode<Session>(tab.stored(:unsent, "prompter-session") else panic("nothing is saved"))
}

type Control = space | f | main_button | fluff_button

// It's made `gap` after the last press, and handled `lag` after that. Both are picks from `pauses`.
data Press { control: Control, gap: u8, lag: u8 }

const pauses: List<Int> = [0, 80, 299, 300, 450, 1500]

test "however late the page handles them, presses count and are timed by when they were made" (
  presses: List<Press>,
) with WallClock = LateClock { opened_at: Clock.now().ms() } {
  set_time_limit(120s)
  tab = open_booth("Ana:\n{List.filled_by(presses.size + 1, i => "{i}").join("\n")}")
  tab.store(:unsent, "prompter-settings", `{"rest_seconds":0}`)

  var made_at = 0, handled_at = 0, beep_at: Int? = none, prompted_at: Int? = none
  var expected = List<(Int, Int)>()
  for press in [Press { control: :space, gap: 0, lag: u8(presses.size % 6) }] + presses {
    (gap, earlier_lag) = (pauses[Int(press.gap) % 6], handled_at - made_at)
    wait(Duration.from_ms(gap))
    made_at += gap
    handled_at = max(handled_at, made_at + pauses[Int(press.lag) % 6])
    Clock.jump_after(0s, Duration.from_ms(handled_at - made_at - earlier_lag))
    match (press.control, prompted_at) {
      (:main_button, none) => tab.click("Start reading")
      (:main_button, some(_)) => tab.click("Good take")
      (:fluff_button, some(_)) => tab.click("Fluff")
      (:f, some(_)) => tab.press("f")
      else => tab.press("space")
    }

    // The beep can't sound until its press is handled.
    beep = beep_at else handled_at
    beep_at = beep
    if made_at - (prompted_at else beep) >= 300 {
      if prompted_at is some(start) { expected.push((start - beep, made_at - beep)) }
      prompted_at = made_at
    }

    expect saved_session(tab).log.takes.map(it => (it.start, it.end)) == expected
    expect (saved_session(tab).phase is :reading(_)) == (prompted_at is not none)
  }
}
