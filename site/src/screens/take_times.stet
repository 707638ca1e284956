// A take's In and Out, which the producer can type over.
import widgets/toasts
import ../producer
import ../rules/report
import ../rules/session { Edge }
import ../rules/takes { CorrectionRefusal }
import ../rules/timecode
import ../session_store

// `at` is the take's position in the log.
pub view TakeTimes(at: Size) {
  place = report.place_of(session_store.session, at)
  is_locked = not session_store.session.has_ended(place.recording)

  <span class="take-times">
    for edge in Edge.all {
      <label title={if is_locked { some(reason_for(:still_recording, at)) } else { none }}>
        {edge.label}
        <input
          aria-label="{edge.label} of take {place.number}"
          inputmode="decimal"
          disabled={is_locked}
          value={timecode.in_seconds(if edge == :start { place.start } else { place.end })}
          on.change={correct(at, edge, value)}
        />
        "s"
      </label>
    }
    if session_store.log.takes[at].is_corrected() {
      <button class="small" aria-label="Reset take {place.number}" on.click={reset(at)}>
        "Reset"
      </button>
    }
  </span>
}

fn correct(at: Size, edge: Edge, typed: Str) {
  ms = timecode.read_seconds(typed) else return refuse("That isn’t a time. {timecode.how_to_type}")
  producer.correct(at, edge, ms) catch refusal { refuse(reason_for(refusal, at)) }
}

fn reset(at: Size) {
  producer.reset(at) catch refusal { refuse(reason_for(refusal, at)) }
}

fn refuse(reason: Str) { toasts.show(reason, kind: :error, duration: 10s) }

fn reason_for(refusal: CorrectionRefusal, at: Size) -> Text {
  recording = session_store.log.takes[at].recording
  match refusal {
    :still_recording => "End recording {recording} to correct its takes."
    :before_beep => {
      beep_at = timecode.in_seconds(session_store.session.recording(recording).beep_at)
      "That’s before the beep, which is at {beep_at} s in recording {recording}."
    }
    :too_short => "Take {at + 1} would last under 0.1 seconds."
    :too_long => "Take {at + 1} would last over five minutes."
    :meets_earlier(other) =>
      in_the_way(other, :end, report.place_of(session_store.session, other).end)
    :meets_later(other) =>
      in_the_way(other, :start, report.place_of(session_store.session, other).start)
  }
}

// The other take is usually another line's, so its words say where to find it.
fn in_the_way(other: Size, edge: Edge, ms: Int) -> Text {
  name = "take {other + 1}, “{session_store.log.takes[other].phrase.text}”"
  "That would run into {name}. Move its {edge.label} from {timecode.in_seconds(ms)} s first."
}
