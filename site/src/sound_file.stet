// One of the recorder's files. It may be gigabytes long, so it's never read all at once.
import browser
import page
import ./rules/clips { Excerpt }
import ./rules/wav { Wav }

// `id` is new each time that a file is opened.
pub data SoundFile { id: Text, file: File, name: Text, size: Int, wav: Wav }

// The file has been moved, changed or removed since it was chosen.
pub data Unreadable { name: Text }

pub fn Unreadable.advice(self) -> Text { "{@name} can no longer be read. Attach it again." }

// Reads just its header.
pub fn open(file: File) -> SoundFile {
  size = Files.size(file)
  header = await wav.read(size, (from, to) => await read_between(file, from, to))
  SoundFile { id: page.uuid(), file, name: Files.name(file), size, wav: header }
}

pub fn SoundFile.bytes_between(self, from: Int, to: Int) -> List<u8> {
  await read_between(@file, from, to)
}

fn read_between(file: File, from: Int, to: Int) -> List<u8> {
  bytes = await Files.read_bytes(Files.slice(file, from, to))
  if bytes is some(all) and all.size == to - from { return all }
  fail Unreadable { name: Files.name(file) }
}

// A WAV of these stretches, in order. It reads and copies none of their sound.
pub fn SoundFile.wav_of(self, excerpts: [Excerpt]) -> Blob {
  size = excerpts.sum(it => it.size())
  var parts: List<Blob> = [Blob([Uint8Array(excerpts[0].format.header(size))])]
  for it in excerpts { parts.push(Files.slice(@file, it.from, it.to)) }
  parts.push(Blob([Uint8Array(wav.ending(size))]))
  Blob(parts, type: "audio/wav")
}
