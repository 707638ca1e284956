// The log of everything that was read aloud, and the rule for which take is chosen.
//
// No choice is stored. It's worked out from the log and the cue as the script has it now, so
// editing the script can't leave a line with a take of other words, or half of a pair with an older
// sound.
import json { Json }
import ./cues { Cue }
import ./phrase { Phrase }

// A take is `rejected` if it was kept at first, and someone later asked for another.
pub type Verdict = kept | fluffed | rejected

// The limits on how long a take may be corrected to last.
pub const shortest_corrected_ms = 100
pub const longest_corrected_ms = 5 * 60 * 1000

// A stretch of a recording, in milliseconds after its beep.
pub data Span { start: Int, end: Int }

pub data Take {
  phrase: Phrase,
  // The takes of one unbroken reading of a cue share a pass.
  pass: Int,
  // The recorder's files count from 1, and the times are in milliseconds after that file's beep.
  recording: Int,
  start: Int,
  end: Int,
  verdict: Verdict,
  // The producer's times. Those above stay as they were logged, for the booth and for Reset.
  corrected: Span? = none,
}

pub fn Take.logged(self) -> Span { Span { start: @start, end: @end } }

// The take's own times, which are the ones to show, play and download.
pub fn Take.span(self) -> Span {
  claim if @corrected is none { result.start == @start and result.end == @end }

  @corrected else @logged()
}

pub fn Take.is_corrected(self) -> Bool {
  claim result == (@span().start != @start or @span().end != @end)

  @span() != @logged()
}

// A take's number is its position plus 1. Takes are never removed, so a number never changes.
pub type TakeLog { pub readonly takes: List<Take> = [] }
  claim every i in 1..@takes.size {
    can_follow(@takes[i - 1], @takes[i].pass, @takes[i].recording, @takes[i].start)
  }
  claim every it in @takes {
    if it.corrected is some(span) {
      0 <= span.start < span.end
        and shortest_corrected_ms <= span.end - span.start <= longest_corrected_ms
    }
  }
  // However they're corrected, the takes of a recording stay apart and in order.
  claim every i in 1..@takes.size {
    @takes[i - 1].recording != @takes[i].recording
      or @takes[i - 1].span().end <= @takes[i].span().start
  }

pub TakeLog is Json

// A pass runs on without a break in one file, and neither is taken up again once it's over.
pub fn can_follow(previous: Take, pass: Int, recording: Int, start: Int) -> Bool {
  if pass == previous.pass {
    return recording == previous.recording and start == previous.end
  }

  pass > previous.pass
    and (recording > previous.recording
      or (recording == previous.recording and start >= previous.end))
}

// What can_follow says of neighbors holds of any two takes.
pub proof fn passes_are_in_order(log: TakeLog) {
  claim every later in 0..log.takes.size {
    every earlier in 0..later { is_in_order(log.takes[earlier], log.takes[later]) }
  }
}

pub spec fn is_in_order(earlier: Take, later: Take) -> Bool {
  earlier.pass < later.pass or (earlier.pass == later.pass and earlier.recording == later.recording)
}

pub fn TakeLog.can_add(self, pass: Int, recording: Int, start: Int) -> Bool {
  latest = @takes.last() else return true
  can_follow(latest, pass, recording, start)
    and (latest.recording != recording or latest.corrected is none)
}

pub fn TakeLog.new() -> TakeLog { TakeLog {} }

pub fn TakeLog.with_phrases(self, reworded: pure fn(Phrase) -> Phrase) -> TakeLog {
  TakeLog { takes: @takes.map(it => Take { ..it, phrase: reworded(it.phrase) }) }
}

pub fn TakeLog.next_number(self) -> Int { @takes.size + 1 }

pub fn TakeLog.next_pass(self) -> Int { (@takes.last()?.pass else 0) + 1 }

pub fn TakeLog.add(edit self, take added: Take) {
  proved require @can_add(added.pass, added.recording, added.start) and added.corrected is none
  claim @takes == old @takes + [added]

  @takes.push(added)
}

fn TakeLog.kept_take(self, pass: Int, phrase: Phrase) -> Size? {
  @takes.find_last_where(it => it.pass == pass and it.verdict == :kept and it.phrase == phrase)
}

// Every word of the cue was read in this pass, and kept.
pub spec fn is_clean(takes: [Take], cue: Cue, pass: Int) -> Bool {
  every word in cue.phrases {
    any it in takes {
      it.pass == pass and it.phrase == word and it.verdict == :kept
    }
  }
}

// The latest pass in which every word of the cue was kept.
pub fn TakeLog.chosen_pass(self, cue: Cue) -> Int? {
  claim if result is some(pass) { is_clean(@takes, cue, pass) }
  claim every pass: Int {
    if is_clean(@takes, cue, pass) { result is some(chosen) and chosen >= pass }
  }

  proof passes_are_in_order(self)
  latest = @takes.last_where(it => {
    it.phrase == cue.first() and cue.phrases.all(word => @kept_take(it.pass, word) is not none)
  })

  latest?.pass
}

// The position of the take that's chosen for one of the cue's phrases.
pub fn TakeLog.chosen_take(self, cue: Cue, phrase: Phrase) -> Size? {
  @kept_take(try @chosen_pass(cue), phrase)
}

// Asks for the whole cue to be read again.
pub fn TakeLog.reject(edit self, cue: Cue) {
  claim @chosen_pass(cue) is none
  claim differs_only_in_verdicts(@takes, old @takes, cue)

  for edit it in @takes {
    if it.verdict == :kept and cue.phrases.has(it.phrase) { it.verdict = :rejected }
  }

  prove every it in @takes { it.phrase != cue.first() or it.verdict != :kept }
}

// Whether the pass has every word of the cue, whatever was thought of them.
pub fn TakeLog.can_choose(self, cue: Cue, pass: Int) -> Bool {
  cue.phrases.all(word => @takes.any(it => it.pass == pass and it.phrase == word))
}

// Overrules the booth, as when an earlier reading was better or a fluff was marked by mistake.
pub fn TakeLog.choose(edit self, cue: Cue, pass: Int) {
  claim if old @can_choose(cue, pass) { @chosen_pass(cue) == pass } else { @takes == old @takes }
  claim differs_only_in_verdicts(@takes, old @takes, cue)

  if not @can_choose(cue, pass) { return }
  for edit it in @takes {
    if not cue.phrases.has(it.phrase) { continue }
    if it.pass == pass { it.verdict = :kept } else if it.verdict == :kept { it.verdict = :rejected }
  }

  prove every it in @takes {
    if cue.phrases.has(it.phrase) { (it.verdict == :kept) == (it.pass == pass) }
  }

  prove is_clean(@takes, cue, pass)
}

// Why a take can't have new times. The last two have the position of the take that's in the way.
pub type CorrectionRefusal =
  | still_recording
  | before_beep
  | too_short
  | too_long
  | meets_earlier(Size)
  | meets_later(Size)

pub fn TakeLog.correct(edit self, at: Size, span: Span) {
  if span.start < 0 or span.end < 0 { fail CorrectionRefusal.before_beep }
  if span.end - span.start < shortest_corrected_ms { fail CorrectionRefusal.too_short }
  if span.end - span.start > longest_corrected_ms { fail CorrectionRefusal.too_long }
  @check_room(at, span)
  @takes[at].corrected = span
}

pub fn TakeLog.reset(edit self, at: Size) {
  @check_room(at, @takes[at].logged())
  @takes[at].corrected = none
}

fn TakeLog.check_room(self, at: Size, span: Span) {
  recording = @takes[at].recording
  if @takes.get(at - 1) is some(it) and it.recording == recording and span.start < it.span().end {
    fail CorrectionRefusal.meets_earlier(at - 1)
  }

  if @takes.get(at + 1) is some(it) and it.recording == recording and span.end > it.span().start {
    fail CorrectionRefusal.meets_later(at + 1)
  }
}

// No take has a new number, time or text, and only this cue's takes have new verdicts.
pub spec fn differs_only_in_verdicts(after: [Take], before: [Take], cue: Cue) -> Bool {
  after.size == before.size and every i, was in before {
    after[i] == was
      or (cue.phrases.has(was.phrase) and after[i] == Take { ..was, verdict: after[i].verdict })
  }
}

// Only this take has new times, and its number, its words, its mark and its logged times are kept.
pub spec fn differs_only_in_correction(after: [Take], before: [Take], at: Int) -> Bool {
  after.size == before.size and every i, was in before {
    after[i] == if i == at { Take { ..was, corrected: after[i].corrected } } else { was }
  }
}

// These times would leave the take after all the earlier ones in its file, and before the later.
pub spec fn has_room(takes: [Take], at: Int, start: Int, end: Int) -> Bool {
  takes.get(at) is some(own) and every i, other in takes {
    if other.recording == own.recording and i != at {
      if i < at { other.span().end <= start } else { end <= other.span().start }
    }
  }
}
