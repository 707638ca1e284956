// What the producer can change in a session from outside the booth.
part of session

pub table Edge | label: Str {
  start        | "In"
  end          | "Out"
}

// Makes this the next group to be read, and brings back whatever was skipped.
pub fn Session.turn_to(edit self, part: Part) {
  if @phase is not :stopped { @phase = :standby }
  @part = part
  @skipped.clear()
}

// The producer's two ways to overrule the booth. Each pauses it, since it may be showing that cue.
pub fn Session.reject(edit self, cue: Cue) {
  claim @phase == if old @phase is :reading(_) { :standby } else { old @phase }
  claim @log.chosen_pass(cue) is none
  claim differs_only_in_verdicts(@log.takes, old @log.takes, cue)

  @pause()
  @log.reject(cue)
}

pub fn Session.choose(edit self, cue: Cue, pass: Int) {
  claim @phase == if old @phase is :reading(_) { :standby } else { old @phase }
  claim if old @log.can_choose(cue, pass) { @log.chosen_pass(cue) == pass }
  claim differs_only_in_verdicts(@log.takes, old @log.takes, cue)

  @pause()
  @log.choose(cue, pass)
}

// Moves the In or the Out of the take at this position to `ms` from the start of its file.
pub fn Session.correct(edit self, at: Size, edge: Edge, ms: Int) {
  require at < @log.takes.size
  spec was = old @log.takes[at]
  spec beep = old @recordings[was.recording - 1].beep_at
  spec new_in = if edge == :start { ms } else { beep + was.span().start }
  spec new_out = if edge == :end { ms } else { beep + was.span().end }
  claim succeeds
    == ((old @phase is :stopped or was.recording != old @recordings.size)
      and new_in >= beep
      and 100 <= new_out - new_in <= 300_000
      and has_room(old @log.takes, at, new_in - beep, new_out - beep))
  claim if fails {
    identical(self, old self)
  } else {
    beep + @log.takes[at].span().start == new_in and beep + @log.takes[at].span().end == new_out
  }

  claim differs_only_in_correction(@log.takes, old @log.takes, at)
  claim @is_same_but_for_log(old self)

  proof takes_never_overlap(self)
  found = @log.takes[at]
  beep_at = @recording(found.recording).beep_at
  if not @has_ended(found.recording) { fail CorrectionRefusal.still_recording }
  time = ms.checked_sub(beep_at) else fail CorrectionRefusal.before_beep
  span = match edge {
    :start => Span { ..found.span(), start: time }
    :end => Span { ..found.span(), end: time }
  }

  @log.correct(at, span)
}

pub fn Session.reset(edit self, at: Size) {
  require at < @log.takes.size
  spec was = old @log.takes[at]
  claim succeeds == has_room(old @log.takes, at, was.start, was.end)
  claim if fails { identical(self, old self) } else { not @log.takes[at].is_corrected() }
  claim differs_only_in_correction(@log.takes, old @log.takes, at)
  claim @is_same_but_for_log(old self)

  proof takes_never_overlap(self)
  @log.reset(at)
}

spec fn Session.is_same_but_for_log(self, was: Session) -> Bool {
  @recordings == was.recordings
    and @phase == was.phase
    and @part == was.part
    and @skipped == was.skipped
}

pub fn Session.place_beep(edit self, recording: Int, beep_at: BeepOffset) {
  @recordings[recording - 1].beep_at = beep_at
}
