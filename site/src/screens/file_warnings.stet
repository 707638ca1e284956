// Warnings that a recording's clips may have the wrong sound. Each lasts as long as its cause.
import ../rules/timecode
import ../session_store
import ../sound_file { Unreadable }
import ../sound_files { BeepCheck }

pub view RowWarnings(index: Size) {
  file = sound_files.file_of(index) else return
  beep_at = timecode.in_seconds(session_store.session.recordings[index].beep_at)
  twins = sound_files.twin_groups[index]

  match sound_files.beep_checks[index] {
    some(:absent) => {
      <p class="alert warning" role="alert">
        <bdi>{file.name}</bdi>" has no beep at {beep_at} s, so its clips may have the wrong sound. "
        "Press Find the beep, type where the beep is in “Beep at”, or attach the right file."
      </p>
    }
    some(:unreadable) => {
      <p class="alert warning" role="alert">{Unreadable { name: file.name }.advice()}</p>
    }
    some(:present) | none => {}
  }

  if not twins.is_empty() {
    <p class="alert warning" role="alert">
      "The same file and beep would give {named(twins)} the same sound. "
      "Type where each one’s own beep is in its “Beep at”, or attach each one’s own file."
    </p>
  }
}

pub view DownloadWarnings() {
  <Check recordings={those_with(:absent)} reason="there’s no beep where “Beep at” says"/>
  <Check
    recordings={those_with(:unreadable)}
    reason="a file couldn’t be read to look for its beep"
  />
  for twins in Set.of(sound_files.twin_groups) key twins {
    <Check recordings={twins} reason="they have the same file and beep"/>
  }
}

view Check(recordings: List<Int>, reason: Str) {
  if not recordings.is_empty() {
    <p class="alert warning">"Check {named(recordings)} first: {reason}."</p>
  }
}

fn those_with(check: BeepCheck) -> List<Int> {
  indexes = List.filled_by(sound_files.beep_checks.size, index => index)
  indexes.filter(index => sound_files.beep_checks[index] == check)
}

// Such as "recordings 1, 2 and 4".
fn named(indexes: [Int]) -> Text {
  var numbers = indexes.map(index => "{index + 1}")
  last = numbers.pop() else panic("a warning names a recording")
  if numbers.is_empty() { "recording {last}" } else { "recordings {numbers.join(", ")} and {last}" }
}
