// Times in a recording, as people read them.
import unicode

type Seconds = Decimal(3)

// Such as "4:07", or "1:04:07" after the first hour.
pub fn clock(ms: Int) -> Text {
  (hours, minutes, seconds) = split(ms)
  if hours == 0 { return "{minutes}:{seconds.zero_pad(2)}" }
  "{hours}:{minutes.zero_pad(2)}:{seconds.zero_pad(2)}"
}

expect [0, 59_999, 247_000, 3_847_000].map(clock) == ["0:00", "0:59", "4:07", "1:04:07"]

// Such as "0:04:07.25". The hour is always there, so that a spreadsheet can't take minutes for
// hours.
pub fn exact(ms: Int) -> Text {
  (hours, minutes, seconds) = split(ms)
  "{hours}:{minutes.zero_pad(2)}:{seconds.zero_pad(2)}.{(ms / 10 % 100).zero_pad(2)}"
}

expect [59_999, 3_847_050].map(exact) == ["0:00:59.99", "1:04:07.05"]

// Such as "247.250".
pub fn in_seconds(ms: Int) -> Text { "{ms / 1000}.{(ms % 1000).zero_pad(3)}" }

pub const how_to_type = "Enter the seconds from the start of the file, as in 12.345."

// Returns milliseconds. A comma is a decimal mark too, and never marks thousands.
pub fn read_seconds(typed: Str) -> Int? {
  var plain = ""
  for c in unicode.trim(typed).chars {
    match unicode.digit_value(c) {
      some(digit) => plain.add("{digit}")
      none => plain.push_char(if c is ',' | '٫' | '．' { '.' } else { c })
    }
  }

  Seconds.read(plain)?.units
}

test "seconds read back just as they were written" (ms: u32) {
  expect read_seconds(in_seconds(ms).replace(".", each(".", ","))) == Int(ms)
}

fn split(ms: Int) -> (Int, Int, Int) { (ms / 3_600_000, ms / 60_000 % 60, ms / 1000 % 60) }
