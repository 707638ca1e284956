import extra/data_table { DataTable, column }
import ../booth
import ../course
import ../rules/phrase { Phrase }
import ../rules/report { Row }
import ../rules/timecode
import ./takes_dialog { TakesDialog }

pub view CutsTable() {
  var opened: Phrase? = none

  live columns = [
    column("position", "Line", cell_class: "card-top", searchable: false),
    column("lesson", "Lesson", filter: true),
    column("phrase.text", "Text", cell_class: "wrap", also_shows: ["label", "remark"]),
    column("phrase.voice", "Voice", filter: true, also_shows: ["phrase.note"]),
    column("status", "Status", filter: true, cell_class: "card-top"),
    column("clip.number", "Take"),
    column("clip.recording", "Recording"),
    column("clip.start", "In", searchable: false),
    column("clip.end", "Out", searchable: false),
    data_table.actions_column("Takes", width: 80),
  ]
  live table = data_table.table(booth.rows, row => row.label, @columns)

  <DataTable table={@table} label="Cut list">
    view cell(row, field) {
      if field != "actions" {
        <Cell row={row} field={field}/>
      } else if course.cues.ids.has(row.phrase) {
        <button
          class="small"
          aria-label="Takes of line {row.label}"
          on.click={@opened = row.phrase}
        >
          "Takes"
        </button>
      }
    }
  </DataTable>
  if @opened is some(phrase) and course.cues.cue_of(phrase) is some(cue) {
    <TakesDialog cue={cue} on.close={@opened = none}/>
  }
}

view Cell(row: Row, field: Str) {
  match (field, row.clip) {
    ("position", _) => "{row.label}"
    ("lesson", _) => "{row.lesson}"
    ("phrase.text", _) => {
      <bdi class="spoken">{row.phrase.text}</bdi>
      if not row.remark.is_empty() { " "<small class="muted remark">{row.remark}</small> }
    }
    ("phrase.voice", _) => "{row.phrase.speaker()}"
    ("status", some(_)) => <span class="badge success">"Chosen"</span>
    ("status", none) => <span class="badge danger">"Missing"</span>
    ("clip.number", some(clip)) => <b>"{clip.number}"</b>
    ("clip.recording", some(clip)) => "{clip.recording}"
    ("clip.start", some(clip)) => "{timecode.exact(clip.start)}"
    ("clip.end", some(clip)) => "{timecode.exact(clip.end)}"
    else => "–"
  }
}
