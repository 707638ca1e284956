// The cut list as an editor reads it, with its times counted from the start of each recorder's
// file.
import fields
import ./cues { Cues }
import ./cut_list { Cut }
import ./phrase { Phrase }
import ./queue
import ./session { Session }

pub type Status = chosen | missing

// Where a take lies. Its times are in milliseconds.
pub data TakePlace { number: Int, recording: Int, start: Int, end: Int }

pub data Row {
  position: Int,
  label: Text,
  lesson: Text,
  phrase: Phrase,
  status: Status,
  place: TakePlace?,
  remark: Text,
}

pub Row is fields.Fields

pub fn place_of(session: Session, at: Size) -> TakePlace {
  found = session.log.takes[at]
  beep_at = session.recording(found.recording).beep_at
  TakePlace {
    number: at + 1,
    recording: found.recording,
    start: beep_at + found.span().start,
    end: beep_at + found.span().end,
  }
}

pub fn places_in(session: Session, recording: Int) -> List<TakePlace> {
  places = List.filled_by(session.log.takes.size, at => place_of(session, at))
  places.filter(place => place.recording == recording)
}

pub fn rows(cuts: [Cut], cues: Cues, session: Session) -> List<Row> {
  claim result.size == cuts.size
  claim every i, row in result {
    match cuts[i].chosen {
      some(at) => row.status == :chosen and row.place is some(place) and place.number == at + 1
      none => row.status == :missing and row.place is none
    }
  }

  // Each row has its own line's label and words.
  claim every i, row in result {
    row.label == cuts[i].line.label
      and if cuts[i].line.content is :spoken(phrase) { row.phrase == phrase }
  }

  // Its times are those of its take, moved by the beep in that take's own file.
  claim every row in result {
    if row.place is some(place) {
      session.log.takes.get(place.number - 1) is some(it)
        and session.recordings.get(it.recording - 1) is some(file)
        and place.recording == it.recording
        and place.start == file.beep_at + it.span().start
        and place.end == file.beep_at + it.span().end
    }
  }

  List.filled_by(cuts.size, position => row_for(position, cuts[position], cues, session))
}

fn row_for(position: Int, cut: Cut, cues: Cues, session: Session) -> Row {
  Row {
    position,
    label: cut.line.label,
    lesson: cut.line.lesson.title,
    phrase: match cut.line.content {
      :spoken(phrase) => phrase
      :unreadable(text, _) => Phrase { text, voice: "" }
    },
    status: if cut.chosen is none { :missing } else { :chosen },
    place: cut.chosen.map(at => place_of(session, at)),
    remark: remark_on(cut, cues, session),
  }
}

// Says why a line is missing, or which other words it has to go on sounding like.
fn remark_on(cut: Cut, cues: Cues, session: Session) -> Text {
  phrase = cut.line.phrase() else return "Mend row {cut.line.row} of the script"
  cue = cues.cue_of(phrase) else panic("every phrase has a cue")
  if cut.chosen is none {
    return if queue.is_retake(cue, session.log) { "Retake due" } else { "Still to read" }
  }

  partners = cue.phrases.filter(other => other != phrase).map(other => other.text)
  if partners.is_empty() { "" } else { "Contrasts with {partners.join(", ")}" }
}
