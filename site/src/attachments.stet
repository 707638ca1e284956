// Which file each recording has in this window. None is saved.
import browser
import widgets/toasts
import ./beep_search
import ./rules/session { BeepOffset }
import ./rules/wav { FileRefusal, Wav }
import ./session_store
import ./sound_file { SoundFile, Unreadable }

// Tells a recording from one with its number in another course, which mustn't get its file.
pub data RecordingId { course_id: Text, number: Int, started_at: Int }

// A recording that has a file, with its "Beep at" as it is now.
pub data Attachment { id: RecordingId, file: SoundFile, beep_at: BeepOffset }

var files = Map<RecordingId, SoundFile>()

// These two go by the recording's number, in order.
pub live all = attachments_now()
pub live wavs: Map<Int, Wav> = Map.of(@all.values(), it => (it.id.number, it.file.wav))

fn attachments_now() -> Map<Int, Attachment> {
  var found = Map<Int, Attachment>()
  for number in 1..=session_store.session.recordings.size {
    id = id_of(number)
    file = @files.get(id) else continue
    beep_at = session_store.session.recording(number).beep_at
    found[number] = Attachment { id, file, beep_at }
  }

  found
}

fn id_of(number: Int) -> RecordingId {
  started_at = session_store.session.recording(number).started_at
  RecordingId { course_id: session_store.course_id, number, started_at }
}

// This is none once the course has been replaced.
pub fn find(id: RecordingId) -> Attachment? {
  found = try @all.get(id.number)
  if found.id == id { found } else { none }
}

// Other windows lose theirs as they hear of the new course's id.
pub fn drop_all() { @files.clear() }

pub fn attach(recording: Int, file: File) { open_for(id_of(recording), file) }

action open_for(id: RecordingId, file: File) {
  queue if running for id

  opened = await sound_file.open(file) catch e {
    reason = match e {
      FileRefusal(refusal) => refusal.reason()
      Unreadable(_) => "It couldn’t be read."
    }

    return toasts.show("{Files.name(file)} wasn’t attached. {reason}", kind: :error, duration: 10s)
  }

  @files[id] = opened

  // A search of the earlier file says nothing about this one.
  beep_search.stop(id)
  if find(id)?.beep_at == 0 { beep_search.start(id) }
}
