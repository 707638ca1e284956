// Warnings that a recording's clips may have the wrong sound. Each lasts as long as its cause.
import ../file_checks { BeepCheck, Findings }
import ../rules/timecode
import ../sound_file { Unreadable }

pub view RowWarnings(recording: Int) {
  Findings { source, beep, twins } = file_checks.findings.get(recording) else return
  beep_at = timecode.in_seconds(source.beep_at)

  match beep {
    some(:absent) => {
      <p class="alert warning" role="alert">
        <bdi>{source.name}</bdi>
        " has no beep at {beep_at} s, so its clips may have the wrong sound. "
        "Press Find the beep, type where the beep is in “Beep at”, or attach the right file."
      </p>
    }
    some(:unreadable) => {
      <p class="alert warning" role="alert">{Unreadable { name: source.name }.advice()}</p>
    }
    some(:present) | none => {}
  }

  if not twins.is_empty() {
    <p class="alert warning" role="alert">
      "The same file and beep would give {named(twins)} the same sound. "
      "Type where each one’s own beep is in its “Beep at”, or attach each one’s own file."
    </p>
  }
}

pub view DownloadWarnings() {
  <Check recordings={those_with(:absent)} reason="there’s no beep where “Beep at” says"/>
  <Check
    recordings={those_with(:unreadable)}
    reason="a file couldn’t be read to look for its beep"
  />
  for twins in Set.of(file_checks.findings.map((_, it) => it.twins)) key twins {
    <Check recordings={twins} reason="they have the same file and beep"/>
  }
}

view Check(recordings: List<Int>, reason: Str) {
  if not recordings.is_empty() {
    <p class="alert warning">"Check {named(recordings)} first: {reason}."</p>
  }
}

fn those_with(check: BeepCheck) -> List<Int> {
  file_checks.findings.keys().filter(recording => file_checks.findings[recording].beep == check)
}

// Such as "recordings 1, 2 and 4".
fn named(recordings: [Int]) -> Text {
  var numbers = recordings.map(number => "{number}")
  last = numbers.pop() else panic("a warning names a recording")
  if numbers.is_empty() { "recording {last}" } else { "recordings {numbers.join(", ")} and {last}" }
}
