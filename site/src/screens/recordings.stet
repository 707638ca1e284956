// A strip for each of the recorder's files, which shows where its takes lie.
import browser
import icons { Icon }
import locale
import uploads
import widgets/toasts
import ../attachments
import ../beep_search
import ../cuts
import ../producer
import ../rules/exports
import ../rules/report { TakePlace }
import ../rules/session { BeepOffset, Recording }
import ../rules/timecode
import ../session_store
import ./file_warnings { RowWarnings }

const strip_width = 1000.0

table Use | label: Str {
  chosen  | "Chosen"
  fluffed | "Fluffed"
  unused  | "Not used"
}

live chosen_numbers = Set.of(cuts.rows.filter_map(row => row.place?.number))

pub view Recordings() {
  if not session_store.session.recordings.is_empty() {
    <div class="card stack">
      for index, recording in session_store.session.recordings key index {
        <RecordingRow number={index + 1} recording={recording}/>
      }
      <footer class="row muted">
        for use in Use.all { <small class="legend use-{use.name}">{use.label}</small> }
        <small class="end">"Enter where each beep falls, and the times will match the file."</small>
      </footer>
    </div>
  }
}

view RecordingRow(number: Int, recording: Recording) {
  live places = report.places_in(session_store.session, number)

  <div class="recording">
    <div class="row">
      <h2>"Recording {number}"</h2>
      if Moment.checked_from_ms(recording.started_at) is some(started) {
        <small class="muted">{locale.date_time(started)}</small>
      }
      <label class="end">
        "Beep at"
        <input
          aria-label="Beep at, in recording {number}"
          inputmode="decimal"
          value={timecode.in_seconds(recording.beep_at)}
          on.change={place_beep(number, value)}
        />
        "s"
      </label>
      <button
        aria-label="Audacity labels for recording {number}"
        disabled={@places.is_empty()}
        on.click={download_labels(number)}
      >
        <Icon name={icons.download}/>"Audacity labels"
      </button>
    </div>
    if not session_store.session.has_ended(number) {
      <small class="muted">"End this recording to attach its file."</small>
    } else {
      <FileRow recording={number}/>
      <RowWarnings recording={number}/>
    }
    if @places.last() is some(last) {
      <Strip places={@places} length={last.end}/>
    } else {
      <small class="muted">"It has no takes."</small>
    }
  </div>
}

view FileRow(recording: Int) {
  live attached = copy attachments.all.get(recording)

  <div class="row">
    <uploads.FileButton
      class="small"
      aria-label="Attach WAV to recording {recording}"
      accept=".wav,.bwf"
      multiple={false}
      on.files={for file in value { attachments.attach(recording, file) }}
    >
      <Icon name={icons.paperclip}/>"Attach WAV"
    </uploads.FileButton>
    if @attached?.file is some(it) {
      <span class="sound-file"><bdi>{it.name}</bdi>" · {timecode.exact(it.wav.length_ms())}"</span>
    } else {
      <span class="sound-file muted">"No file attached"</span>
    }
    <button
      class="small end"
      aria-label="Find the beep in recording {recording}"
      aria-busy={@attached is some(it) and beep_search.is_running(it.id)}
      disabled={@attached is none}
      on.click={if @attached is some(it) { beep_search.start(it.id) }}
    >
      <Icon name={icons.audio_lines}/>"Find the beep"
    </button>
  </div>
}

fn place_beep(recording: Int, typed: Str) {
  if timecode.read_seconds(typed) is some(ms) and BeepOffset.of(ms) is some(beep_at) {
    producer.place_beep(recording, beep_at)
  } else {
    toasts.show(timecode.how_to_type, kind: :error)
  }
}

fn download_labels(number: Int) {
  Files.download(File([exports.label_track(cuts.rows, number)], "recording-{number}-labels.txt"))
}

view Strip(places: List<TakePlace>, length: Int) {
  scale = strip_width / F64(length)

  <svg
    viewBox="0 0 {strip_width} 30"
    preserveAspectRatio="none"
    role="img"
    aria-label="Where the takes lie"
  >
    for place in places key place.number {
      <rect
        class="use-{use_of(place).name}"
        x={(F64(place.start) * scale).to_fixed(2)}
        width={(F64(place.end - place.start) * scale).to_fixed(2)}
        height="30"
      >
        <title>
          "Take {place.number}: {session_store.log.takes[place.number - 1].phrase.text}"
        </title>
      </rect>
    }
  </svg>
  <small class="axis muted">
    <span>"0:00"</span>
    <span>{places.size.with_noun("take", "takes")}</span>
    <span>{timecode.clock(length)}</span>
  </small>
}

fn use_of(place: TakePlace) -> Use {
  if @chosen_numbers.has(place.number) { return :chosen }
  if session_store.log.takes[place.number - 1].verdict == :fluffed { :fluffed } else { :unused }
}
