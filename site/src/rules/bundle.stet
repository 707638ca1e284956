// What goes in a ZIP of clips.
import crc
import ./clips { Excerpt, Sound }
import ./cut_list { Cut }
import ./exports
import ./report { Row }
import ./zip

const largest_zip = 2_000_000_000

// A line of a download.
pub data Listing { row: Row, sound: Sound }

pub data ClipFile { name: Text, excerpt: Excerpt }

pub data Bundle { clips: List<ClipFile>, sheet: Text }

// One lesson's lines, or with none, the whole course's. Lessons go by number, since titles repeat.
pub fn listings(cuts: [Cut], rows: [Row], sounds: [Sound], lesson: Int?) -> List<Listing> {
  // Each of those lines is listed once, in order, with its own row and sound.
  spec wanted =
    range_list(0, cuts.size).filter(i => { lesson is none or lesson == cuts[i].line.lesson.number })

  claim result == wanted.map(i => Listing { row: rows[i], sound: sounds[i] })

  var found = List<Listing>()
  for i, cut in cuts {
    if lesson is none or lesson == cut.line.lesson.number {
      found.push(Listing { row: rows[i], sound: sounds[i] })
    }
  }

  found
}

fn Listing.clip_file(self) -> ClipFile? {
  :ready(excerpt) = @sound else return none
  ClipFile { name: @file_name(), excerpt }
}

fn Listing.file_name(self) -> Text { "L{@row.label}.wav" }

fn Listing.clip_cell(self) -> Text {
  if @sound is :lacking(reason) { reason.label } else { @file_name() }
}

pub fn Bundle.new(lines: [Listing]) -> Bundle {
  // Each line that has a sound gets one clip, under its own name, and there are no others.
  spec ready = lines.filter(line => line.sound is :ready(_))
  claim result.clips.size == ready.size
  claim every i, clip in result.clips {
    clip.name == "L{ready[i].row.label}.wav" and ready[i].sound == :ready(clip.excerpt)
  }

  Bundle {
    clips: lines.filter_map(line => line.clip_file()),
    sheet: exports.clip_sheet(lines.map(line => (line.row, line.clip_cell()))),
  }
}

pub fn ClipFile.entry(self, checksum: u32) -> zip.Entry {
  zip.Entry { name: @name, size: @excerpt.format.file_size(@excerpt.size()), checksum }
}

pub fn Bundle.sheet_entry(self) -> zip.Entry {
  zip.Entry { name: "clips.csv", size: @sheet.size, checksum: crc.crc32(0, @sheet) }
}

pub fn Bundle.zip_size(self) -> Int {
  zip.total_size(@clips.map(clip => clip.entry(0)) + [@sheet_entry()])
}

pub fn Bundle.is_too_large(self) -> Bool { @zip_size() > largest_zip }
