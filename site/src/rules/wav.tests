import ./wav_files { Kind, chunk, format_chunk, noise, riff, wav_file }

fn read_all(file: [u8]) -> Wav { read(file.size, (from, to) => concat([file[from..to]])) }

fn refusal_of(file: [u8]) -> FileRefusal? {
  _ = read_all(file) catch refusal { return refusal }
  none
}

test "every accepted format is read, with either header and chunks on both sides" {
  (tag, bits, encoding): (u16, u16, Encoding) =
    each((1, 16, :int16), (1, 24, :int24), (3, 32, :float32))
  kind = Kind {
    tag,
    bits,
    channels: each(1, 2),
    rate: each(8000, 44_100, 192_000),
    is_extensible: each(false, true),
  }

  sound = noise(kind, 7)
  file =
    riff([chunk("bext", "data!"), format_chunk(kind), chunk("data", sound), chunk("LIST", "INFO")])
  wav = read_all(file)
  expect wav.format == Format { encoding, channels: kind.channels, rate: kind.rate }
  expect file[wav.offset_of(0)..wav.offset_of(wav.samples)] == sound
}

test "the format is found wherever it lies, even across two blocks or after the sound" {
  kind = Kind { is_extensible: true }
  junk = chunk("JUNK", List.filled(each(65_460..65_530), u8(0)))
  (format, sound) = (format_chunk(kind), chunk("data", "abcd"))
  for file in [riff([junk, format, sound]), riff([sound, junk, format])] {
    wav = read_all(file)
    expect file[wav.start..wav.offset_of(wav.samples)] == "abcd".bytes
  }
}

test "a file that stops early has just the whole samples that are there" {
  kind = Kind { bits: 24, channels: 2 }
  var file = wav_file(kind, noise(kind, 3))
  if each(false, true) { file.store_le32(40, 0xffff_ffff) }
  for size in 44..=file.size { expect read_all(file[..size]).samples == (size - 44) / 6 }
  for size in 12..44 { expect refusal_of(file[..size]) == :damaged }
}

test "anything else is refused with its reason" {
  expect refusal_of([]) == :empty
  expect refusal_of(each("ID3 and then an MP3", "RIFF", "RIFF....AVI LIST", "RF64....WAVEds64"))
    == :not_wav

  (kind, refusal): (Kind, FileRefusal) = each(
    (Kind { bits: 8 }, :bits(8, false)),
    (Kind { bits: 32 }, :bits(32, false)),
    (Kind { tag: 3, bits: 64 }, :bits(64, true)),
    (Kind { tag: 3, bits: 16 }, :bits(16, true)),
    (Kind { tag: 0x55 }, :compressed),
    (Kind { channels: 0 }, :channels(0)),
    (Kind { channels: 3 }, :channels(3)),
    (Kind { rate: 7999 }, :rate(7999)),
    (Kind { rate: 192_001 }, :rate(192_001)),
  )

  expect refusal_of(wav_file(Kind { ..kind, is_extensible: each(false, true) }, "abcd")) == refusal
}

test "a header whose sample size contradicts its format is damaged" {
  var file = wav_file(Kind { bits: 24 }, "abcdefgh")
  file.store_le16(32, 4)
  expect refusal_of(file) == :damaged
}

test "however a header is damaged, no sound is found outside the file" (
  changes: List<(u8, u8)>,
  cut: u8,
) {
  kind = Kind { is_extensible: true }
  var file = riff([chunk("bext", "odd"), format_chunk(kind), chunk("data", noise(kind, 9))])
  for (at, byte) in changes { file[at % file.size] = byte }
  file.truncate(file.size - cut % file.size)
  wav = read_all(file) catch _ { return }
  expect wav.offset_of(wav.samples) <= file.size
}

test "a new file reads back with just its format and sound" (format: Format, samples: u8) {
  sound = List.filled_by(samples * format.sample_size(), i => u8.wrap(i))
  file = format.header(sound.size) + sound + ending(sound.size)
  expect file.size == format.file_size(sound.size) and file.size == file.load_le32(4) + 8
  wav = read_all(file)
  expect wav.format == format and file[wav.start..wav.offset_of(wav.samples)] == sound
}

test "a new file is written as a recorder would write it" {
  kind = Kind { bits: 24, rate: 44_100 }
  sound = noise(kind, each(2, 3))
  format = Format { encoding: :int24, channels: 1, rate: 44_100 }
  expect format.header(sound.size) + sound + ending(sound.size) == wav_file(kind, sound)
}
