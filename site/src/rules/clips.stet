// Which stretch of which file each lesson line gets, or why it gets none.
import ./cues { Cues }
import ./cut_list { Cut, cut_list }
import ./report
import ./script { Script }
import ./session { Session }
import ./takes { Take, passes_are_in_order }
import ./wav { Format, Rate, Wav }

pub table Reason | label: Str {
  missing        | "Missing"
  no_file        | "No file"
  too_short      | "File too short"
}

// The bytes of a recording's file from `from` up to `to`.
pub data Excerpt { recording: Int, format: Format, from: Int, to: Int }

pub type Sound = ready(Excerpt) | lacking(Reason)

pub fn Excerpt.size(self) -> Int { @to - @from }

// A backup's times can be too large for this to fit an Int.
fn sample_at(ms: Int, rate: Rate) -> i128 { i128(ms) * rate / 1000 }

// The take's file is attached, and ends before the take does.
spec fn runs_past_the_end(it: Take, session: Session, wavs: Map<Int, Wav>) -> Bool {
  session.recordings.get(it.recording - 1) is some(file)
    and wavs.get(it.recording) is some(wav)
    and (file.beep_at + it.span().end) * wav.format.rate / 1000 > wav.samples
}

spec fn has_file(it: Take, wavs: Map<Int, Wav>) -> Bool { wavs.has(it.recording) }

// The excerpt is the whole samples from the take's In up to its Out, which its own file really has.
pub spec fn is_just(excerpt: Excerpt, it: Take, session: Session, wavs: Map<Int, Wav>) -> Bool {
  wav = wavs.get(it.recording) else return false
  file = session.recordings.get(it.recording - 1) else return false
  size = wav.format.channels * wav.format.encoding.width
  excerpt.recording == it.recording
    and excerpt.format == wav.format
    and excerpt.from == wav.start + (file.beep_at + it.span().start) * wav.format.rate / 1000 * size
    and excerpt.to == wav.start + (file.beep_at + it.span().end) * wav.format.rate / 1000 * size
    and wav.start <= excerpt.from <= excerpt.to <= wav.start + wav.samples * size
}

// The sound of the take at this position in the log. `wavs` has each recording's file, by its
// number.
pub fn sound_of(at: Size, session: Session, wavs: Map<Int, Wav>) -> Sound {
  claim session.log.takes.get(at) is some(it) and match result {
    :ready(excerpt) =>
      is_just(excerpt, it, session, wavs) and not runs_past_the_end(it, session, wavs)
    :lacking(:missing) => false
    :lacking(:no_file) => not has_file(it, wavs)
    :lacking(:too_short) => runs_past_the_end(it, session, wavs)
  }

  place = report.place_of(session, at)
  wav = wavs.get(place.recording) else return :lacking(:no_file)
  (first, end) = (sample_at(place.start, wav.format.rate), sample_at(place.end, wav.format.rate))
  if end > wav.samples { return :lacking(:too_short) }
  :ready(Excerpt {
    recording: place.recording,
    format: wav.format,
    from: wav.offset_of(Int(first)),
    to: wav.offset_of(Int(end)),
  })
}

// The sound of several takes in order. It fails with the reason if any of them lacks its sound.
pub fn excerpts_of(positions: [Size], session: Session, wavs: Map<Int, Wav>) -> List<Excerpt> {
  claim succeeds == every at in positions {
    session.log.takes.get(at) is some(it)
      and has_file(it, wavs)
      and not runs_past_the_end(it, session, wavs)
  }

  claim if succeeds {
    result.size == positions.size
      and every i, at in positions { is_just(result[i], session.log.takes[at], session, wavs) }
  }

  positions.map(at => match sound_of(at, session, wavs) {
    :ready(excerpt) => excerpt
    :lacking(reason) => fail reason
  })
}

// What each line of the whole course gets as its clip.
pub fn clips_for(cuts: [Cut], cues: Cues, session: Session, wavs: Map<Int, Wav>) -> List<Sound> {
  claim result.size == cuts.size

  // A clip is all of its line's chosen take, and nothing else.
  claim every i, sound in result {
    if sound is :ready(excerpt) {
      take_of(cuts[i], session) is some(it) and is_just(excerpt, it, session, wavs)
    }
  }

  // A line goes without just when a reason applies, and it's given the first that does.
  claim every i, sound in result {
    match take_of(cuts[i], session) {
      none => sound == :lacking(:missing)
      some(it) if not has_file(it, wavs) => sound == :lacking(:no_file)
      some(_) if is_cut_short(cuts[i], cuts, cues, session, wavs) => sound == :lacking(:too_short)
      some(_) => sound is :ready(_)
    }
  }

  // Lines that share a take get the same clip.
  claim every i, a in cuts {
    every j, b in cuts {
      if a.chosen == b.chosen and a.line.phrase() == b.line.phrase() { result[i] == result[j] }
    }
  }

  var short_sets = Set<Int?>()
  for at, cut in cuts {
    invariant every set: Int? {
      short_sets.has(set) == any done in cuts[..at] {
        set_of(done, cues) == set
          and take_of(done, session) is some(it)
          and runs_past_the_end(it, session, wavs)
      }
    }

    if own_sound(cut, session, wavs) is :lacking(:too_short) { short_sets.add(set_of(cut, cues)) }
  }

  cuts.map(cut => match own_sound(cut, session, wavs) {
    :ready(_) if short_sets.has(set_of(cut, cues)) => :lacking(:too_short)
    own => own
  })
}

spec fn take_of(cut: Cut, session: Session) -> Take? { session.log.takes.get(try cut.chosen) }

// The chosen take of some line in this one's set runs past the end of its file.
spec fn is_cut_short(
  cut: Cut,
  cuts: [Cut],
  cues: Cues,
  session: Session,
  wavs: Map<Int, Wav>,
) -> Bool {
  any other in cuts {
    set_of(other, cues) == set_of(cut, cues)
      and take_of(other, session) is some(it)
      and runs_past_the_end(it, session, wavs)
  }
}

// From the script to the clips: both words of a pair get clips from one reading, or neither does.
pub proof fn keeps_pairs_together(script: Script, session: Session, wavs: Map<Int, Wav>) {
  claim if cut_list(script, session.log) returns cuts
      and Cues(script.phrases(), script.pairs) returns cues
      and clips_for(cuts, cues, session, wavs) returns sounds {
    every pair in script.pairs {
      every i, a in cuts {
        every j, b in cuts {
          if a.line.phrase() == pair.first and b.line.phrase() == pair.second {
            (sounds[i] is :ready(_)) == (sounds[j] is :ready(_))
              and take_of(a, session)?.pass == take_of(b, session)?.pass
          }
        }
      }
    }
  }

  passes_are_in_order(session.log)

  // Takes of one pass are in one recording, so either both have a file or neither does.
  prove every a in session.log.takes {
    every b in session.log.takes {
      if a.pass == b.pass { a.recording == b.recording }
    }
  }

  // A pair's words are in one set, so a file that's too short for one is too short for both.
  if cut_list(script, session.log) returns cuts
      and Cues(script.phrases(), script.pairs) returns cues {
    prove every pair in script.pairs {
      every a in cuts {
        every b in cuts {
          if a.line.phrase() == pair.first and b.line.phrase() == pair.second {
            set_of(a, cues) == set_of(b, cues)
              and take_of(a, session)?.recording == take_of(b, session)?.recording
          }
        }
      }
    }
  }
}

fn own_sound(cut: Cut, session: Session, wavs: Map<Int, Wav>) -> Sound {
  sound_of(cut.chosen else return :lacking(:missing), session, wavs)
}

fn set_of(cut: Cut, cues: Cues) -> Int? { cues.ids.get(try cut.line.phrase()) }
