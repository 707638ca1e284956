// The cut list as an editor reads it, with its times counted from the start of each recorder's
// file.
import fields
import ./cues { Cues }
import ./cut_list { Cut }
import ./phrase { Phrase }
import ./queue
import ./session { Session }

pub type Status = chosen | missing

// Where a take is. Its times are in milliseconds.
pub data Clip { number: Int, recording: Int, start: Int, end: Int }

pub data Row {
  position: Int,
  label: Text,
  lesson: Text,
  phrase: Phrase,
  status: Status,
  clip: Clip?,
  remark: Text,
}

pub Row is fields.Fields

pub fn clip_of(session: Session, at: Size) -> Clip {
  found = session.log.takes[at]
  beep_at = session.recordings[found.recording - 1].beep_at
  Clip {
    number: at + 1,
    recording: found.recording,
    start: beep_at + found.span().start,
    end: beep_at + found.span().end,
  }
}

pub fn clips_in(session: Session, recording: Int) -> List<Clip> {
  clips = List.filled_by(session.log.takes.size, at => clip_of(session, at))
  clips.filter(clip => clip.recording == recording)
}

pub fn rows(cuts: [Cut], cues: Cues, session: Session) -> List<Row> {
  claim result.size == cuts.size
  claim every i, row in result {
    match cuts[i].chosen {
      some(at) => row.status == :chosen and row.clip is some(clip) and clip.number == at + 1
      none => row.status == :missing and row.clip is none
    }
  }

  // Each row has its own line's label and words.
  claim every i, row in result {
    row.label == cuts[i].line.label
      and if cuts[i].line.content is :spoken(phrase) { row.phrase == phrase }
  }

  // Its times are those of its take, moved by the beep in that take's own file.
  claim every row in result {
    if row.clip is some(clip) {
      session.log.takes.get(clip.number - 1) is some(it)
        and session.recordings.get(it.recording - 1) is some(file)
        and clip.recording == it.recording
        and clip.start == file.beep_at + it.span().start
        and clip.end == file.beep_at + it.span().end
    }
  }

  List.filled_by(cuts.size, position => row_for(position, cuts[position], cues, session))
}

fn row_for(position: Int, cut: Cut, cues: Cues, session: Session) -> Row {
  Row {
    position,
    label: cut.line.label,
    lesson: cut.line.lesson.title,
    phrase: match cut.line.content {
      :spoken(phrase) => phrase
      :unreadable(text, _) => Phrase { text, voice: "" }
    },
    status: if cut.chosen is none { :missing } else { :chosen },
    clip: cut.chosen.map(at => clip_of(session, at)),
    remark: remark_on(cut, cues, session),
  }
}

// Says why a line is missing, or which other words it has to go on sounding like.
fn remark_on(cut: Cut, cues: Cues, session: Session) -> Text {
  phrase = cut.line.phrase() else return "Mend row {cut.line.row} of the script"
  cue = cues.cue_of(phrase) else panic("every phrase has a cue")
  if cut.chosen is none {
    return if queue.is_retake(cue, session.log) { "Retake due" } else { "Still to read" }
  }

  partners = cue.phrases.filter(other => other != phrase).map(other => other.text)
  if partners.is_empty() { "" } else { "Contrasts with {partners.join(", ")}" }
}
