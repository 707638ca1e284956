// Find the beep, which moves a recording's "Beep at" to the nearest beep in its file.
import widgets/toasts
import ./attachments { Attachment, RecordingId }
import ./producer
import ./rules/beep_finder
import ./rules/timecode

pub fn start(id: RecordingId) { search(id) }

pub fn stop(id: RecordingId) { search.stop_for(id) }

pub fn is_running(id: RecordingId) -> Bool { search.running_for(id) }

action search(id: RecordingId) {
  restart if running for id

  Attachment { file, beep_at: near, .. } = attachments.find(id) else return
  found = await beep_finder.find(
    file.wav,
    near,
    (from, to) => await file.bytes_between(from, to),
  ) catch e {
    return toasts.show(e.advice(), kind: :error, duration: 10s)
  }

  // The course may have been replaced meanwhile, or someone may have typed a time.
  now_at = attachments.find(id)?.beep_at else return
  if now_at != near {
    toasts.show("“Beep at” was changed during the search of {file.name}, so it stays as it is.")
  } else if found is some(beep_at) {
    producer.place_beep(id.number, beep_at)
    toasts.show("Found a beep at {timecode.in_seconds(beep_at)} s in {file.name}.", kind: :success)
  } else {
    message = "Found no beep in {file.name} within two minutes of {timecode.in_seconds(near)} s."
    toasts.show(message, kind: :warning, duration: 10s)
  }
}
