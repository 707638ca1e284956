// The recorder's files that have been attached in this window. None is saved, or read all at once.
import browser
import widgets/toasts
import ./course
import ./cuts
import ./producer
import ./rules/beep_finder
import ./rules/clips { Excerpt }
import ./rules/session { BeepOffset, Recording }
import ./rules/timecode
import ./rules/twins { Source, twins_of }
import ./rules/wav { Refusal, Wav }
import ./session_store
import ./sound_file { SoundFile, Unreadable }

// A file is kept under the recording that it was chosen for, so it can't turn up in another course.
data Place { course_id: Text, index: Size, started_at: Int }

var attached = Map<Place, SoundFile>()

live places = List.filled_by(session_store.session.recordings.size, index => {
  Place {
    course_id: session_store.course_id,
    index,
    started_at: session_store.session.recordings[index].started_at,
  }
})

// Each recording's file, in order.
pub live files: List<SoundFile?> = @places.map(place => copy @attached.get(place))

live wavs: List<Wav?> = @files.map(it => it?.wav)

// What each line of the cut list gets as its clip.
pub live line_sounds = clips.clips_for(cuts.all, course.cues, session_store.session, @wavs)

live sources: List<Source?> = List.filled_by(@files.size, index => {
  @files[index].map(it => Source {
    name: it.name,
    size: it.size,
    beep_at: session_store.session.recordings[index].beep_at,
  })
})

// For each recording, those that would get the same sound.
pub live twin_groups = List.filled_by(@sources.size, index => twins_of(index, @sources))

// Whether a file has a beep at a time. An answer is for just that file and time, so none goes
// stale.
data Question { file_id: Text, beep_at: BeepOffset }
pub type BeepCheck = present | absent | unreadable

var answers = Map<Question, BeepCheck>()

live questions: List<Question?> = List.filled_by(@files.size, index => {
  @files[index].map(it => Question {
    file_id: it.id,
    beep_at: session_store.session.recordings[index].beep_at,
  })
})

// For each recording, in order. It's none if there's no file, or until that has been listened to.
pub live beep_checks: List<BeepCheck?> = @questions.map(it => copy @answers.get(try it))

// A search is about to move "Beep at", so a warning meanwhile would only flash.
live unchecked = List.filled_by(@files.size, index => index).first_where(index => {
  @questions[index] is not none and @beep_checks[index] is none and not is_finding_beep(index)
})

task check_beeps {
  restart on @unchecked, @questions

  index = @unchecked else return
  question = copy @questions[index] else return
  file = file_of(index) else return
  answer: BeepCheck = {
    is_there = await beep_finder.has_beep_at(
      file.wav,
      question.beep_at,
      (from, to) => await file.bytes_between(from, to),
    )
    if is_there { :present } else { :absent }
  } catch _ {
    :unreadable
  }

  @answers[question] = answer
}

pub fn excerpts_of(positions: [Size]) -> List<Excerpt> {
  clips.excerpts_of(positions, session_store.session, @wavs)
}

pub fn file_of(index: Size) -> SoundFile? { try @files.get(index) }

// Other windows lose theirs as they hear of the new course's id.
pub fn drop_all() { @attached.clear() }

pub fn attach(index: Size, file: File) { read_header(@places[index], file) }

action read_header(place: Place, file: File) {
  queue if running for place

  opened = await sound_file.open(file) catch e {
    reason = match e {
      Refusal(refusal) => refusal.reason()
      Unreadable(_) => "It couldn’t be read."
    }

    return toasts.show("{Files.name(file)} wasn’t attached. {reason}", kind: :error, duration: 10s)
  }

  @attached[place] = opened

  // A search of the earlier file says nothing about this one.
  search.stop_for(place)
  if recording_at(place)?.beep_at == 0 { search(place) }
}

fn recording_at(place: Place) -> Recording? {
  if @places.has(place) { session_store.session.recordings[place.index] } else { none }
}

pub fn find_beep(index: Size) { search(@places[index]) }

pub fn is_finding_beep(index: Size) -> Bool {
  @places.get(index) is some(place) and search.running_for(place)
}

action search(place: Place) {
  restart if running for place

  file = copy @attached.get(place) else return
  near = recording_at(place)?.beep_at else return
  found = await beep_finder.find(
    file.wav,
    near,
    (from, to) => await file.bytes_between(from, to),
  ) catch e {
    return toasts.show(e.advice(), kind: :error, duration: 10s)
  }

  // The course may have been replaced meanwhile, or someone may have typed a time.
  now_at = recording_at(place)?.beep_at else return
  if now_at != near {
    toasts.show("“Beep at” was changed during the search of {file.name}, so it stays as it is.")
  } else if found is some(beep_at) {
    producer.place_beep(place.index, beep_at)
    toasts.show("Found a beep at {timecode.in_seconds(beep_at)} s in {file.name}.", kind: :success)
  } else {
    message = "Found no beep in {file.name} within two minutes of {timecode.in_seconds(near)} s."
    toasts.show(message, kind: :warning, duration: 10s)
  }
}
