// The recorder's files. A sample is one moment of sound, in all of a file's channels.

// `tag` is what a header calls the encoding, and `width` is its bytes for one channel.
pub table Encoding | tag: u16 | width: u16 {
  int16            | 1        | 2
  int24            | 1        | 3
  float32          | 3        | 4
}

pub type Channels = Int where 1 <= it <= 2
pub type Rate = Int where 8000 <= it <= 192_000

pub data Format { encoding: Encoding, channels: Channels, rate: Rate }

// The sound begins `start` bytes into the file, which really has this many whole samples of it.
pub data Wav { format: Format, start: Size, samples: Size }

pub type FileRefusal =
  | empty
  | not_wav
  | damaged
  | compressed
  | bits(Int, is_float: Bool)
  | channels(Int)
  | rate(Int)

pub fn FileRefusal.reason(self) -> Text {
  depths = "Use 16-bit, 24-bit or 32-bit floating-point sound."
  match self {
    :empty => "It’s empty."
    :not_wav => "It isn’t a standard WAV file."
    :damaged => "Its header is damaged or incomplete."
    :compressed => "Its sound is compressed or encoded. {depths}"
    :bits(bits, true) => "Its sound is {bits}-bit floating-point. {depths}"
    :bits(bits, false) => "Its sound is {bits}-bit integer. {depths}"
    :channels(count) => "It has {count} channels. Use mono or stereo."
    :rate(rate) => "Its sample rate is {rate.with_commas()} Hz. Use 8 to 192 kHz."
  }
}

pub fn Format.sample_size(self) -> Int { @channels * @encoding.width }

// Where a sample begins in the file.
pub fn Wav.offset_of(self, sample: Int) -> Int { @start + sample * @format.sample_size() }

pub fn Wav.length_ms(self) -> Int { @samples * 1000 / @format.rate }

// One channel of some whole samples, where full scale is 1.
pub fn Format.levels(self, sound: [u8], channel: Int) -> List<F64> {
  (step, first) = (@sample_size(), channel * @encoding.width)
  List.filled_by(sound.size / step, i => {
    at = first + i * step
    match @encoding {
      :int16 => F64(i16.wrap(sound.load_le16(at))) / 32_768.0
      :int24 => F64(Int(i16.wrap(sound.load_le16(at + 1))) * 256 + sound[at]) / 8_388_608.0
      :float32 => F64(F32.from_bits(sound.load_le32(at)))
    }
  })
}

const block_size = 65_536
const longest_format = 40

// An extensible header has this for its tag. The real one comes later, followed by `guid_ending`.
const extensible = 0xfffe
const guid_ending: [u8] = [0, 0, 0, 0, 0x10, 0, 0x80, 0, 0, 0xaa, 0, 0x38, 0x9b, 0x71]

// Reads the header of a file of `size` bytes, which `bytes_between` fetches a block at a time.
pub fn read<E>(size: Size, bytes_between: fn(Int, Int) -> List<u8> fails E) -> Wav
    fails FileRefusal | E {
  // Whatever the header says, no sound is counted that the file doesn't have.
  claim if succeeds {
    result.start + result.samples * result.format.sample_size() <= size
  }

  if size == 0 { fail FileRefusal.empty }
  var block = bytes_between(0, min(size, block_size)), block_start = 0
  if not block.starts_with("RIFF") or block.slice(8, 12) != "WAVE".bytes {
    fail FileRefusal.not_wav
  }

  var found_format: Format? = none, found_sound: (Size, Size)? = none
  var at = 12
  while at + 8 <= size {
    if min(size, at + 8 + longest_format) > block_start + block.size {
      (block, block_start) = (bytes_between(at, min(size, at + block_size)), at)
    }

    chunk = block[at - block_start..]
    length: Int = chunk.load_le32(4)
    if chunk.starts_with("fmt ") {
      found_format = read_format(chunk[8..min(chunk.size, 8 + length)])
    }

    if chunk.starts_with("data") { found_sound = (at + 8, min(length, size - at - 8)) }
    if found_format is some(format) and found_sound is some((start, bytes)) {
      return Wav { format, start, samples: bytes / format.sample_size() }
    }

    // A chunk of odd length is followed by a spare byte.
    at += 8 + length + length % 2
  }

  fail FileRefusal.damaged
}

fn read_format(chunk: [u8]) -> Format {
  if chunk.size < 16 { fail FileRefusal.damaged }
  var tag = chunk.load_le16(0)
  if tag == extensible {
    if chunk.size < longest_format { fail FileRefusal.damaged }
    if chunk[26..40] != guid_ending { fail FileRefusal.compressed }
    tag = chunk.load_le16(24)
  }

  if not Encoding.all.any(it => it.tag == tag) { fail FileRefusal.compressed }
  (count, rate, bits) = (chunk.load_le16(2), chunk.load_le32(4), chunk.load_le16(14))
  encoding = Encoding.all.first_where(it => it.tag == tag and it.width * 8 == bits)
    else fail FileRefusal.bits(bits, tag == Encoding.float32.tag)
  format = Format {
    encoding,
    channels: Channels.of(count) else fail FileRefusal.channels(count),
    rate: Rate.of(rate) else fail FileRefusal.rate(rate),
  }

  if chunk.load_le16(12) != format.sample_size() { fail FileRefusal.damaged }
  format
}

// A new file is this, then `size` bytes of sound, and then its `ending`.
pub fn Format.header(self, size: Int) -> List<u8> {
  is_float = @encoding == :float32
  var bytes = concat(["RIFF"])
  bytes.put_le32(u32(@file_size(size) - 8))
  bytes.extend("WAVEfmt ")
  bytes.put_le32(if is_float { 18 } else { 16 })
  bytes.put_le16(@encoding.tag)
  bytes.put_le16(u16(@channels))
  bytes.put_le32(u32(@rate))
  bytes.put_le32(u32(@rate * @sample_size()))
  bytes.put_le16(u16(@sample_size()))
  bytes.put_le16(@encoding.width * 8)

  // Only integer sound may leave out the size of its format's extension, and its count of samples.
  if is_float {
    bytes.put_le16(0)
    bytes.extend("fact")
    bytes.put_le32(4)
    bytes.put_le32(u32(size / @sample_size()))
  }

  bytes.extend("data")
  bytes.put_le32(u32(size))
  bytes
}

// The spare byte after sound of an odd size, which isn't part of it.
pub fn ending(size: Int) -> List<u8> { List.filled(size % 2, u8(0)) }

pub fn Format.file_size(self, size: Int) -> Int {
  (if @encoding == :float32 { 58 } else { 44 }) + size + size % 2
}
