// Makes a ZIP of clips. Their sound is read only for its checksums, a piece at a time, and the ZIP
// points into the recorder's files, so the page never holds more than a piece.
import browser
import crc
import widgets/toasts
import ./attachments { Attachment }
import ./rules/bundle { Bundle, Listing }
import ./rules/clips { Excerpt }
import ./rules/wav
import ./rules/zip
import ./sound_file { SoundFile }

const piece_size = 1 << 20

// How much of the ZIP is ready, from 0 to 1.
pub var progress = 0.0

pub live is_running = download.running

pub fn cancel() { download.stop() }

pub action download(name: Text, lines: List<Listing>) {
  skip if running

  contents = Bundle(lines)
  if contents.is_too_large() {
    advice = "That ZIP would be over 2 GB. Download the clips lesson by lesson."
    return toasts.show(advice, kind: :error, duration: 10s)
  }

  attached = copy attachments.all
  parts = await parts_of(contents, attached) catch e {
    return toasts.show("Nothing was downloaded. {e.advice()}", kind: :error, duration: 0s)
  }

  Files.download(File(parts, name, type: "application/zip"))
}

// The sound of a clip, which every line with that take shares.
data Content { wav: Blob, checksum: u32 }

fn parts_of(contents: Bundle, attached: Map<Int, Attachment>) -> List<Blob> {
  @progress = 0.0
  total = F64(contents.clips.sum(clip => clip.excerpt.size()))
  var parts = List<Blob>(), entries = List<zip.Entry>()
  var made = Map<Excerpt, Content>(), sources = Map<Int, SoundFile>()
  for clip in contents.clips {
    excerpt = clip.excerpt
    file = attached.get(excerpt.recording)?.file else panic("a clip's recording has a file")
    sources[excerpt.recording] = file
    if made.has(excerpt) {
      // With no wait, a long run of repeats would freeze the page. A hidden tab slows a sleep, but
      // not a read.
      await check_readable(file)
    } else {
      checksum = await checksum_of(file, excerpt)
      made[excerpt] = Content { wav: file.wav_of([excerpt]), checksum }
    }

    entry = clip.entry(made[excerpt].checksum)
    parts.push(Blob([Uint8Array(zip.header(entry))]))
    parts.push(made[excerpt].wav)
    entries.push(entry)
    @progress += F64(excerpt.size()) / total
  }

  // A file that was read early may have gone since.
  for _, file in sources { await check_readable(file) }

  sheet = contents.sheet_entry()
  entries.push(sheet)
  parts.push(Blob([
    Uint8Array(concat([zip.header(sheet), contents.sheet, zip.directory(entries)])),
  ]))
  parts
}

fn check_readable(file: SoundFile) { _ = await file.bytes_between(0, 1) }

fn checksum_of(file: SoundFile, excerpt: Excerpt) -> u32 {
  var sum = crc.crc32(0, excerpt.format.header(excerpt.size()))
  for from in excerpt.from..excerpt.to by piece_size {
    piece = await file.bytes_between(from, min(excerpt.to, from + piece_size))
    sum = crc.crc32(sum, piece)
  }

  crc.crc32(sum, wav.ending(excerpt.size()))
}
