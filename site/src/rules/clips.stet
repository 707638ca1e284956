// Which stretch of which file each lesson line gets, or why it gets none.
import ./cues { Cues }
import ./cut_list { Cut }
import ./report
import ./session { Session }
import ./wav { Format, Rate, Wav }

pub table Reason | label: Str {
  missing        | "Missing"
  no_file        | "No file"
  too_short      | "File too short"
}

// The bytes of a recording's file from `from` up to `to`. Recordings count from 1.
pub data Excerpt { recording: Int, format: Format, from: Int, to: Int }

pub type Sound = ready(Excerpt) | lacking(Reason)

pub fn Excerpt.size(self) -> Int { @to - @from }

// A backup's times can be too large for this to fit an Int.
fn sample_at(ms: Int, rate: Rate) -> i128 { i128(ms) * rate / 1000 }

// The sound of the take at this position in the log. `wavs` has each recording's file, in order.
pub fn sound_of(at: Size, session: Session, wavs: [Wav?]) -> Sound {
  clip = report.clip_of(session, at)
  some(some(wav)) = wavs.get(clip.recording - 1) else return :lacking(:no_file)
  (first, end) = (sample_at(clip.start, wav.format.rate), sample_at(clip.end, wav.format.rate))
  if end > wav.samples { return :lacking(:too_short) }
  :ready(Excerpt {
    recording: clip.recording,
    format: wav.format,
    from: wav.offset_of(Int(first)),
    to: wav.offset_of(Int(end)),
  })
}

// The sound of several takes in order. It fails with the reason if any of them lacks its sound.
pub fn excerpts_of(positions: [Size], session: Session, wavs: [Wav?]) -> List<Excerpt> {
  positions.map(at => match sound_of(at, session, wavs) {
    :ready(excerpt) => excerpt
    :lacking(reason) => fail reason
  })
}

// What each line of the whole course gets as its clip.
pub fn clips_for(cuts: [Cut], cues: Cues, session: Session, wavs: [Wav?]) -> List<Sound> {
  var short_sets = Set<Int?>()
  for cut in cuts {
    if own_sound(cut, session, wavs) is :lacking(:too_short) { short_sets.add(set_of(cut, cues)) }
  }

  cuts.map(cut => match own_sound(cut, session, wavs) {
    :ready(_) if short_sets.has(set_of(cut, cues)) => :lacking(:too_short)
    own => own
  })
}

fn own_sound(cut: Cut, session: Session, wavs: [Wav?]) -> Sound {
  sound_of(cut.chosen else return :lacking(:missing), session, wavs)
}

fn set_of(cut: Cut, cues: Cues) -> Int? { cues.ids.get(try cut.line.phrase()) }
