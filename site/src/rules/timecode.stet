// Times in a recording, as people read them.

// Such as "4:07", or "1:04:07" after the first hour.
pub fn clock(ms: Int) -> Text {
  (hours, minutes, seconds) = (ms / 3_600_000, ms / 60_000 % 60, ms / 1000 % 60)
  if hours == 0 { return "{minutes}:{seconds.zero_pad(2)}" }
  "{hours}:{minutes.zero_pad(2)}:{seconds.zero_pad(2)}"
}

expect [0, 59_999, 247_000, 3_847_000].map(clock) == ["0:00", "0:59", "4:07", "1:04:07"]
