import fields
import extra/data_table { DataTable, column }
import ../course
import ../cuts
import ../listening
import ../rules/phrase { Phrase }
import ../rules/report { Row }
import ../rules/timecode
import ../session_store
import ./play_button { PlayButton, wait_for_recording }
import ./takes_dialog { TakesDialog }

// `clip_state` is "Ready", or the reason why the line gets no clip.
data Entry { row: Row, clip_state: Text }
Entry is fields.Fields

live entries = cuts.rows.map(row => Entry {
  row,
  clip_state: match cuts.sounds[row.position] {
    :ready(_) => "Ready"
    :lacking(reason) => reason.label
  },
})

pub view CutsTable() {
  var opened: Phrase? = none

  live columns = [
    column("row.position", "Line", cell_class: "card-top", searchable: false),
    column("row.lesson", "Lesson", filter: true),
    column("row.phrase.text", "Text", cell_class: "wrap", also_shows: ["row.label", "row.remark"]),
    column("row.phrase.voice", "Voice", filter: true, also_shows: ["row.phrase.note"]),
    column("row.status", "Status", filter: true, cell_class: "card-top"),
    column("row.place.number", "Take"),
    column("row.place.recording", "Recording"),
    column("row.place.start", "In", searchable: false),
    column("row.place.end", "Out", searchable: false),
    column("clip_state", "Clip", filter: true, searchable: false),
    data_table.actions_column("Takes", width: 80),
  ]
  live table = data_table.table(@entries, entry => entry.row.label, @columns)

  fn open_takes(phrase: Phrase) {
    // The dialog would cover the button that stops it.
    listening.stop()
    @opened = phrase
  }

  if session_store.is_recording { <p class="alert">{wait_for_recording}</p> }
  <DataTable table={@table} label="Cut list">
    view cell(entry, field) {
      row = entry.row
      if field == "clip_state" {
        <span class="clip">
          if row.place is some(place) {
            <PlayButton name="line {row.label}" positions={[place.number - 1]}/>
          }
          <span class="clip-state">{entry.clip_state}</span>
        </span>
      } else if field != "actions" {
        <Cell row={row} field={field}/>
      } else if course.cues.ids.has(row.phrase) {
        <button
          class="small"
          aria-label="Takes of line {row.label}"
          on.click={open_takes(row.phrase)}
        >
          "Takes"
        </button>
      }
    }
  </DataTable>
  if @opened is some(phrase) and course.cues.cue_of(phrase) is some(cue) {
    <TakesDialog cue={cue} on.close={@opened = none}/>
  }
}

view Cell(row: Row, field: Str) {
  match (field, row.place) {
    ("row.position", _) => "{row.label}"
    ("row.lesson", _) => "{row.lesson}"
    ("row.phrase.text", _) => {
      <bdi class="spoken">{row.phrase.text}</bdi>
      if not row.remark.is_empty() { " "<small class="muted remark">{row.remark}</small> }
    }
    ("row.phrase.voice", _) => "{row.phrase.speaker()}"
    ("row.status", some(_)) => <span class="badge success">"Chosen"</span>
    ("row.status", none) => <span class="badge danger">"Missing"</span>
    ("row.place.number", some(place)) => <b>"{place.number}"</b>
    ("row.place.recording", some(place)) => "{place.recording}"
    ("row.place.start", some(place)) => "{timecode.exact(place.start)}"
    ("row.place.end", some(place)) => "{timecode.exact(place.end)}"
    else => "–"
  }
}
