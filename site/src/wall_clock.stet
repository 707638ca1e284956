// The computer's date and time in milliseconds. This is a port so that a test can change it.
pub port WallClock {
  now() -> Int
}

pub data ComputerClock {}

pub ComputerClock is WallClock {
  fn now(self) -> Int { Clock.now().ms() }
}
