import random
import ./wav
import ./wav_files { Kind, Tone, tones_file }

fn found_in(file: [u8], near: BeepOffset = 0) -> Int? {
  header = wav.read(file.size, (from, to) => concat([file[from..to]]))
  find(header, near, (from, to) => concat([file[from..to]])).map(ms => Int(ms))
}

fn found_among(tones: [Tone], hiss: F64 = 0.01) -> Int? {
  found_in(tones_file(Kind {}, 3, tones, hiss: hiss))
}

fn is_near(found: Int?, ms: Int) -> Bool { found is some(it) and (it - ms).abs() <= 10 }

const beep = Tone { from: 1.9, to: 2.15 }

test "a beep is found in every format" {
  (tag, bits): (u16, u16) = each((1, 16), (1, 24), (3, 32))
  kind = Kind { tag, bits, channels: each(1, 2), rate: each(8000, 11_025, 44_100, 192_000) }
  expect is_near(found_in(tones_file(kind, 2, [Tone { from: 0.873, to: 1.123 }])), 873)
}

test "a beep is found to within 10 ms, wherever it starts and however long it is" (
  start: u16,
  extra: u16,
) {
  (from, length) = (F64(start) / 27_000.0, 0.15 + F64(extra % 351) / 1000.0)
  expect is_near(found_among([Tone { from, to: from + length }]), Int(start) / 27)
}

test "the shortest and longest beeps count, even at the ends of the file" {
  (length, hiss) = (each(0.15, 0.5), each(0.0, 0.01))
  for from in [0.0, 0.003, 1.0, 3.0 - length] {
    found = found_among([Tone { from, to: from + length }], hiss: hiss)
    expect is_near(found, (from * 1000.0).round().to_int_clamped())
  }
}

test "a tone of another length or pitch isn't a beep, and nor is silence or noise" {
  hiss = each(0.0, 0.01)
  for length in [0.02, 0.13, 0.52, 1.0] {
    expect found_among([Tone { from: 1.0, to: 1.0 + length }], hiss: hiss) is none
  }

  for pitch in [2.0, 440.0, 500.0, 960.0, 1040.0, 2000.0, 3000.0] {
    expect found_among([Tone { ..beep, hertz: pitch }], hiss: hiss) is none
  }

  expect found_among([], hiss: hiss * 90.0) is none
  expect found_in(tones_file(Kind {}, 0, [])) is none
}

test "a voice with an overtone at the beep's pitch isn't a beep" {
  pitch = each(125.0, 200.0, 250.0, 500.0)
  voice =
    List.filled_by(7, i => Tone { ..beep, hertz: pitch * F64(i + 1), level: 0.2 / F64(i + 1) })
  expect found_among(voice) is none
}

test "a beep is found when it's faint, over hum or a whine, or with a click or an echo" {
  expect is_near(found_among([Tone { ..beep, level: 0.001 }], hiss: 0.0001), 1900)
  expect is_near(found_among([beep], hiss: 0.08), 1900)
  other = each(
    Tone { from: 0.0, to: 3.0, hertz: 50.0, level: 0.3 },
    Tone { from: 0.0, to: 3.0, level: 0.005 },
    Tone { from: 2.0, to: 2.01, hertz: 2500.0, level: 0.8 },
    Tone { from: 2.15, to: 2.45, level: 0.015 },
  )

  expect is_near(found_in(tones_file(Kind {}, 3, [beep, other], hiss: 0.0001), near: 3000), 1900)
}

test "a gap in a louder sound doesn't make a beep of a long tone" {
  noises = [0.2, 1.5].map(from => Tone { from, to: from + 1.0, hertz: 700.0, level: 0.5 })
  expect found_among(noises + [Tone { from: 0.5, to: 2.0 }]) is none
}

test "a beep is found in either channel, even if the other cancels it or is louder" {
  channel = each(0, 1)
  other = each(Tone { ..beep, level: -0.1 }, Tone { from: 0.0, to: 3.0, hertz: 700.0, level: 0.8 })
  tones = [Tone { ..beep, channel }, Tone { ..other, channel: 1 - channel }]
  expect is_near(found_in(tones_file(Kind { channels: 2 }, 3, tones)), 1900)
}

test "the search reaches two minutes each way, and doesn't cut a long tone down to a beep" {
  set_time_limit(120s)
  tones = [
    Tone { from: 0.5, to: 2.3 },
    Tone { from: 125.9, to: 126.3 },
    Tone { from: 250.7, to: 253.0 },
  ]
  file = tones_file(Kind {}, 254, tones)
  for near in [5950, 122_000, 123_500, 129_500, 130_900, 245_850] {
    expect is_near(found_in(file, near: near), 125_900)
  }

  for near in [5850, 245_950, 86_400_000] { expect found_in(file, near: near) is none }
  for near in [0, 1000] {
    expect found_in(file[..44 + 16_000 * 100], near: near) is none
  }
}

test "samples that aren't numbers don't hide a later beep" {
  var file = tones_file(Kind { tag: 3, bits: 32 }, 3, [beep])
  file.store_le32(44 + 4 * 100, each(F32.nan(), F32.infinity(), F32.max_value()).bits())
  expect is_near(found_in(file), 1900)
}

test "a beep is found in a room whose echoes are as strong as it is" {
  var rng = random.new(each(1..=30))
  echoes = List.filled_by(60, _ => {
    delay = 0.003 + 0.3 * rng.float()
    Tone { from: 1.0 + delay, to: 1.25 + delay, level: 0.05 * (-23.0 * delay).exp() }
  })

  file = tones_file(Kind {}, 2, echoes + [Tone { from: 1.0, to: 1.25 }], hiss: 0.001)
  expect is_near(found_in(file, near: 2000), 1000)
}

test "a beep is found in a file that isn't centered on zero" {
  kind = Kind { rate: each(11_025, 44_100) }
  var file = tones_file(kind, 3, [beep], hiss: each(0.0, 0.01))
  for at in 44..file.size by 2 { file.store_le16(at, file.load_le16(at) +% 10_000) }
  expect is_near(found_in(file), 1900)
}

fn has_beep(file: [u8], time: BeepOffset) -> Bool {
  header = wav.read(file.size, (from, to) => concat([file[from..to]]))
  has_beep_at(header, time, (from, to) => concat([file[from..to]]))
}

test "a beep is at a time if it starts within 0.1 seconds of it" {
  file = tones_file(Kind {}, 3, [beep])
  start = found_in(file) else panic("it has a beep")
  expect [-101, -100, 0, 100, 101].map(it => has_beep(file, BeepOffset(start + it)))
    == [false, true, true, true, false]
  expect not has_beep(file, each(0, 3000, 86_400_000)) and not has_beep(file[..44], 0)
}

test "a beep is at a time just when the whole search finds one there, among any other tones" {
  set_time_limit(120s)
  var rng = random.new(each(1..=12))
  tones = List.filled_by(8, _ => {
    (from, length) = (14.0 * rng.float(), [0.1, 0.25, 0.25, 0.45, 0.6, 4.0][rng.below(6)])
    Tone {
      from,
      to: from + length,
      hertz: [1000.0, 1000.0, 700.0][rng.below(3)],
      level: 0.12 * rng.float(),
    }
  })

  file = tones_file(Kind {}, 15, tones)
  for tone in tones {
    time = BeepOffset((tone.from * 1000.0).to_int_clamped() + rng.below(130))
    expect has_beep(file, time)
      == (found_in(file, near: time) is some(it) and (it - time).abs() <= 100)
  }
}
