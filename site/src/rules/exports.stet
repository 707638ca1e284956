// The files that go to the editor.
import csv
import ./report { Row, TakePlace }
import ./timecode

const headings: List<Text> = [
  "Line", "Lesson", "Voice", "Note", "Text", "Status", "Take", "Recording", "In", "Out", "Remark",
  "In seconds", "Out seconds",
]

// Excel only reads accents correctly if the file begins with this.
const byte_order_mark = "\u{feff}"

pub fn spreadsheet(rows: [Row]) -> Text { sheet_of(headings, rows.map(cells_of)) }

// Each row comes with its clip's name, or the reason why it has none.
pub fn clip_sheet(rows: [(Row, Text)]) -> Text {
  sheet_of(headings + ["Clip"], rows.map(((row, clip)) => cells_of(row) + [clip]))
}

fn sheet_of(titles: [Text], rows: [List<Text>]) -> Text {
  var sheet = csv.Writer.for_people(',', [:general, :words, :words, :words, :words])
  sheet.write_row(titles)
  for row in rows { sheet.write_row(row) }
  "{byte_order_mark}{sheet.take_text()}"
}

fn cells_of(row: Row) -> List<Text> {
  phrase = row.phrase

  // Without the "L", a spreadsheet would take line 1.10 for the number 1.1.
  line: List<Text> = [
    "L{row.label}",
    row.lesson,
    phrase.voice,
    phrase.note,
    phrase.text,
    row.status.name,
  ]
  whereabouts: List<Text> = match row.place {
    some(place) => [
      "{place.number}",
      "{place.recording}",
      timecode.exact(place.start),
      timecode.exact(place.end),
    ]
    none => ["", "", "", ""]
  }

  // A spreadsheet may hide the hour of a time, but it shows a plain number whole.
  seconds: List<Text> = match row.place {
    some(place) => [timecode.in_seconds(place.start), timecode.in_seconds(place.end)]
    none => ["", ""]
  }

  line + whereabouts + [row.remark] + seconds
}

// A label track for Audacity, with a region for each chosen take in one recording.
pub fn label_track(rows: [Row], recording: Int) -> Text {
  var served = Map<TakePlace, List<Row>>()
  for row in rows {
    if row.place is some(place) and place.recording == recording {
      served.get_or_insert(place, []).push(row)
    }
  }

  regions = served.map((place, lines) => (place.number, region(place, lines)))
  regions.sorted().map(((_, text)) => text).join("")
}

fn region(place: TakePlace, lines: [Row]) -> Text {
  labels = lines.map(row => row.label).join(", ")
  name = "Take {place.number} ({labels}) {lines[0].phrase.text.replace("\t", " ")}"
  "{timecode.in_seconds(place.start)}\t{timecode.in_seconds(place.end)}\t{name}\n"
}
