// The computer's date and time, with a steady clock to check it by.
import ./rules/clock_jumps { Clocks }

// This is a port so that a test can make it jump.
pub port WallClock {
  now() readonly -> Clocks
}

pub data ComputerClock {}

pub ComputerClock is WallClock {
  fn now(self) -> Clocks {
    Clocks { wall: Clock.now().ms(), steady: Clock.monotonic_micros() / 1000 }
  }
}
