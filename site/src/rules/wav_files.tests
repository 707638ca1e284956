// WAV files as a recorder might write them. This shares no code with the page's own reader.

pub data Kind {
  tag: u16 = 1,
  bits: u16 = 16,
  channels: u16 = 1,
  rate: u32 = 8000,
  is_extensible: Bool = false,
}

pub fn Kind.sample_size(self) -> Int { Int(@channels) * @bits / 8 }

pub fn chunk(name: Str, body: [u8]) -> List<u8> {
  var bytes = concat([name])
  bytes.put_le32(u32(body.size))
  bytes.extend(body)
  if body.size % 2 == 1 { bytes.push(0) }
  bytes
}

pub fn riff(chunks: [List<u8>]) -> List<u8> {
  var body = concat(["WAVE"])
  for it in chunks { body.extend(it) }
  chunk("RIFF", body)
}

pub fn format_chunk(kind: Kind) -> List<u8> {
  var body = List<u8>()
  body.put_le16(if kind.is_extensible { 0xfffe } else { kind.tag })
  body.put_le16(kind.channels)
  body.put_le32(kind.rate)
  body.put_le32(u32(kind.rate * kind.sample_size()))
  body.put_le16(u16(kind.sample_size()))
  body.put_le16(kind.bits)
  if kind.is_extensible {
    body.put_le16(22)
    body.put_le16(kind.bits)
    body.put_le32(if kind.channels == 1 { 4 } else { 3 })
    body.put_le32(kind.tag)
    body.extend([0x00, 0x00, 0x10, 0x00, 0x80, 0x00, 0x00, 0xaa, 0x00, 0x38, 0x9b, 0x71])
  }

  chunk("fmt ", body)
}

pub fn wav_file(kind: Kind, sound: [u8]) -> List<u8> {
  riff([format_chunk(kind), chunk("data", sound)])
}

// Noise, in which no two stretches are the same.
pub fn noise(kind: Kind, samples: Int) -> List<u8> {
  var state: u32 = 1
  List.filled_by(samples * kind.sample_size(), _ => {
    state = state *% 1_664_525 +% 1_013_904_223
    u8.wrap(state >> 24)
  })
}
