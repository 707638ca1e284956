// A session is the recordings, the log of their takes, and where the booth has got to. Its parts
// have all that can be done to it. Every `now` is the wall clock in milliseconds, because the
// recorder runs on through a reload of the page.
import json { Json }
import ./cast { Cast }
import ./cues { Cue }
import ./groups { Group, Part, part_of }
import ./phrase { Phrase }
import ./queue
import ./rests { Strain }
import ./script { read_speaker }
import ./settings { Settings }
import ./syllables
import ./takes {
  CorrectionRefusal, Span, Take, TakeLog, Verdict, differs_only_in_correction,
  differs_only_in_verdicts, has_room,
}

part session/keys, session/key_claims, session/changes, session/saved

// How many milliseconds into a file its beep is heard, which is within a day.
pub type BeepOffset = Int where 0 <= it <= 86_400_000

// One file on the recorder. Wherever one is named, it's by its number, which counts from 1.
pub data Recording { started_at: Int, beep_at: BeepOffset = 0 }

// The take that's being read.
pub data Prompt { cue: Cue, word: Size, pass: Int, start: Int } where word < cue.phrases.size

// The recorder runs in every phase but `stopped`.
pub type Phase = stopped | standby | reading(Prompt) | resting(voice: Text, until: Int)

pub type Session {
  pub readonly log: TakeLog = TakeLog(),
  pub readonly recordings: List<Recording> = [],
  pub readonly phase: Phase = :stopped,
  pub readonly strain: Strain = Strain(),
  // The group that was last read or picked.
  pub readonly part: Part? = none,
  pub readonly skipped: List<Phrase> = [],
}
  claim if @phase is :reading(prompt) { @log.can_add(prompt.pass, @recordings.size, prompt.start) }
  claim @phase is :stopped or @recordings.size > 0
  claim every it in @log.takes {
    1 <= it.recording <= @recordings.size and 0 <= it.start < it.end
  }
  claim if @phase is :reading(prompt) { prompt.start >= 0 }
  // The booth only ever works on a recording whose takes are as it logged them.
  claim every it in @log.takes {
    it.corrected is none or @phase is :stopped or it.recording < @recordings.size
  }
  // The actor is never led on to the rest of a set whose earlier words can't be used. A saved
  // session isn't held to this, since one that broke it would be refused whole.
  claim every pub method {
    if old @is_set_unbroken() { @is_set_unbroken() }
  }
  // These five say what they do to the log, and nothing else touches it.
  claim every pub method except [apply, reject, choose, correct, reset] { @log == old @log }
  // Nothing that the producer does changes a voice's count of syllables, or a recording's clock.
  claim every pub method except [apply] { identical(@strain, old @strain) }
  claim every pub method except [apply] {
    @recordings.map(it => it.started_at) == (old @recordings).map(it => it.started_at)
  }

pub Session is Json

pub fn Session.new() -> Session {
  claim result.is_set_unbroken()

  Session {}
}

// The words before the one that's showing are the log's latest takes, and were kept in this pass.
spec fn Session.is_set_unbroken(self) -> Bool {
  :reading(prompt) = @phase else return true
  first = @log.takes.size - prompt.word
  first >= 0 and every at in first..@log.takes.size {
    @log.takes[at].phrase == prompt.cue.phrases[at - first]
      and @log.takes[at].pass == prompt.pass
      and @log.takes[at].verdict == :kept
  }
}

// No stretch of a recording belongs to two takes, even in a session that was read from a file.
pub proof fn takes_never_overlap(session: Session) {
  claim every later, it in session.log.takes {
    every earlier in 0..later { is_heard_before(session.log.takes[earlier], it) }
  }
}

spec fn is_heard_before(earlier: Take, later: Take) -> Bool {
  earlier.recording < later.recording
    or (earlier.recording == later.recording
      and earlier.end <= later.start
      and earlier.span().end <= later.span().start)
}

pub fn Session.recording(self, number: Int) -> read Recording { @recordings[number - 1] }

pub fn Session.has_ended(self, recording: Int) -> Bool {
  @phase is :stopped or recording < @recordings.size
}

pub fn Prompt.phrase(self) -> Phrase { @cue.phrases[@word] }

// Milliseconds since the latest recording's beep.
pub fn Session.elapsed(self, now: Int) -> Int {
  max(0, now - (@recordings.last()?.started_at else now))
}

// When the current recording's latest take ended, or 0 if it has none.
pub fn Session.latest_end(self) -> Int {
  claim result == 0
    or any it in @log.takes { it.recording == @recordings.size and it.end == result }

  if @log.takes.last() is some(latest) and latest.recording == @recordings.size {
    latest.end
  } else {
    0
  }
}
