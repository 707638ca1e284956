// WAV files as a recorder might write them. This shares no code with the page's own reader.
import math { tau }

pub data Kind {
  tag: u16 = 1,
  bits: u16 = 16,
  channels: u16 = 1,
  rate: u32 = 8000,
  is_extensible: Bool = false,
}

pub fn Kind.sample_size(self) -> Int { Int(@channels) * @bits / 8 }

pub fn chunk(name: Str, body: [u8]) -> List<u8> {
  var bytes = concat([name])
  bytes.put_le32(u32(body.size))
  bytes.extend(body)
  if body.size % 2 == 1 { bytes.push(0) }
  bytes
}

pub fn riff(chunks: [List<u8>]) -> List<u8> {
  var body = concat(["WAVE"])
  for it in chunks { body.extend(it) }
  chunk("RIFF", body)
}

pub fn format_chunk(kind: Kind) -> List<u8> {
  var body = List<u8>()
  body.put_le16(if kind.is_extensible { 0xfffe } else { kind.tag })
  body.put_le16(kind.channels)
  body.put_le32(kind.rate)
  body.put_le32(u32(kind.rate * kind.sample_size()))
  body.put_le16(u16(kind.sample_size()))
  body.put_le16(kind.bits)
  if kind.is_extensible {
    body.put_le16(22)
    body.put_le16(kind.bits)
    body.put_le32(if kind.channels == 1 { 4 } else { 3 })
    body.put_le32(kind.tag)
    body.extend([0x00, 0x00, 0x10, 0x00, 0x80, 0x00, 0x00, 0xaa, 0x00, 0x38, 0x9b, 0x71])
  }

  chunk("fmt ", body)
}

pub fn wav_file(kind: Kind, sound: [u8]) -> List<u8> {
  riff([format_chunk(kind), chunk("data", sound)])
}

// Noise, in which no two stretches are the same.
pub fn noise(kind: Kind, samples: Int) -> List<u8> {
  var state: u32 = 1
  List.filled_by(samples * kind.sample_size(), _ => {
    state = state *% 1_664_525 +% 1_013_904_223
    u8.wrap(state >> 24)
  })
}

// A sine wave between two times in seconds. With a `channel`, it's in that one alone.
pub data Tone { from: F64, to: F64, hertz: F64 = 1000.0, level: F64 = 0.1, channel: Int? = none }

// Tones over a hiss, whose levels are fractions of full scale.
pub fn tones_file(kind: Kind, seconds: Int, tones: [Tone], hiss: F64 = 0.01) -> List<u8> {
  var sound = List<u8>(), state: u32 = 1
  for i in 0..seconds * kind.rate {
    time = F64(i) / F64(kind.rate)
    for channel in 0..Int(kind.channels) {
      state = state *% 1_664_525 +% 1_013_904_223
      var level = hiss * (F64(state) / 2_147_483_648.0 - 1.0)
      for it in tones {
        if it.from <= time < it.to and (it.channel is none or it.channel == channel) {
          level += it.level * (tau * it.hertz * (time - it.from)).sin()
        }
      }

      put_level(edit sound, kind, level)
    }
  }

  wav_file(kind, sound)
}

fn put_level(edit sound: List<u8>, kind: Kind, level: F64) {
  if kind.tag == 3 { return sound.put_le32(F32(level).bits()) }
  whole = (level * F64(1 << (Int(kind.bits) - 1))).round().to_int() else panic("a level is finite")
  for shift in 0..Int(kind.bits) by 8 { sound.push(u8.wrap(whole >> shift)) }
}
