// What's proved of every key in the booth. `Session.apply` claims each of these rules.
part of session

// One call of `Session.apply`. Each rule is also given the session as the call leaves it.
spec data Keystroke { before: Session, step: Step, plan: Plan, now: Int }

// Takes

// No key loses a take, or changes its number, its words or its time.
spec fn Keystroke.keeps_every_take(self, after: Session) -> Bool {
  every i, was in @before.log.takes {
    after.log.takes.get(i) is some(it) and it == Take { ..was, verdict: it.verdict }
  }
}

// Only taking one back changes a verdict, and then just those of the latest take's cue.
spec fn Keystroke.changes_verdicts_only_to_take_back(self, after: Session) -> Bool {
  if @step == :redo_last and @before.last_kept(@plan) is some(cue) {
    after.log.chosen_pass(cue) is none
      and differs_only_in_verdicts(after.log.takes, @before.log.takes, cue)
  } else {
    @before.log.takes.is_prefix_of(after.log.takes)
  }
}

spec fn Keystroke.logs_a_take_just_when_answered(self, after: Session) -> Bool {
  after.log.takes.size == @before.log.takes.size + if @is_answer() { 1 } else { 0 }
}

spec fn Keystroke.logs_what_was_prompted(self, after: Session) -> Bool {
  if @is_answer() and @before.phase is :reading(prompt) and after.log.takes.last() is some(added) {
    added.phrase == prompt.phrase() and (added.verdict == :kept) == (@step == :keep)
  }
}

// Times

// A recording's clock starts at its key and is never moved.
spec fn Keystroke.starts_the_clock_and_never_moves_it(self, after: Session) -> Bool {
  if @is_beep() {
    after.phase is :standby
      and after.recordings == @before.recordings + [Recording { started_at: @now }]
  } else {
    after.recordings == @before.recordings
      and (after.phase is :stopped) == (@step == :stop or @before.phase is :stopped)
  }
}

// Only a clock that's been set back makes a prompt start anywhere else.
spec fn Keystroke.times_a_prompt_from_its_key(self, after: Session) -> Bool {
  if after.phase != @before.phase and after.phase is :reading(prompt) {
    prompt.start == max(after.since_beep(@now), after.latest_end())
  }
}

spec fn Keystroke.times_a_take_from_prompt_to_key(self, after: Session) -> Bool {
  if @is_answer() and @before.phase is :reading(prompt) and after.log.takes.last() is some(added) {
    added.recording == after.recordings.size
      and added.corrected is none
      and added.start == prompt.start
      and added.end == after.since_beep(@now)
  }
}

// A doubled key never prompts over the beep, or runs through the wait for a new voice or speed.
spec fn Keystroke.ignores_a_double_press(self, after: Session) -> Bool {
  if @is_doubled() and @step is :go | :keep | :fluff { identical(after, @before) }
}

// Prompts

// A word that's kept leads straight to the next of its set, even if a rest is due.
spec fn Keystroke.leads_on_through_a_set(self, after: Session) -> Bool {
  if @stays_in_set() and @before.phase is :reading(was) {
    after.phase is :reading(next)
      and next.cue == was.cue
      and next.pass == was.pass
      and next.word == was.word + 1
  }
}

// The booth never asks for what already has a take.
spec fn Keystroke.asks_only_for_what_is_wanted(self, after: Session) -> Bool {
  if @moves_on(after) and after.phase is :reading(prompt) { after.is_wanted(prompt.cue, @plan) }
}

// Only Start reading changes the voice or the speed, so nobody runs on into another's lines.
spec fn Keystroke.changes_group_only_on_go(self, after: Session) -> Bool {
  if @moves_on(after) and after.phase is :reading(prompt) {
    after.part == part_of(prompt.cue) and (@step == :go or after.part == @before.part)
  }
}

spec fn Keystroke.goes_on_while_anything_is_wanted(self, after: Session) -> Bool {
  is_ready = @before.phase is :standby or (@before.phase is :resting(_, until) and @now >= until)
  if @step == :go and is_ready and not @is_doubled() {
    after.phase is :reading(_)
      or (after.phase is :resting(_, until) and until > @now)
      or every cue: Cue { not after.is_wanted(cue, @plan) }
  }
}

spec fn Keystroke.remembers_what_was_skipped(self, after: Session) -> Bool {
  after.skipped == match (@step, @before.phase) {
    (:skip, :reading(prompt)) => @before.skipped + [prompt.cue.first()]
    (:stop, _) => []
    else => @before.skipped
  }
}

// Rests

// Each take adds its syllables to its voice's count, and only ending a rest early clears that.
spec fn Keystroke.counts_syllables(self, after: Session) -> Bool {
  every voice: Text {
    match @before.phase {
      :reading(prompt) if @is_answer() and prompt.phrase().voice == voice => {
        after.strain.stints.get(voice) is some(stint)
          and stint.last_spoke == @now
          and stint.syllables
            == @before.syllables_since_rest(voice, @now, @plan.settings)
              + syllables.count(prompt.phrase().text)
      }
      :resting(resting, _) if @step == :cut_rest_short and resting == voice =>
        not after.strain.stints.has(voice)
      :stopped if @step == :start and @before.strain.stints.get(voice) is some(was) => {
        after.strain.stints.get(voice) is some(stint)
          and stint.syllables == was.syllables
          and stint.last_spoke == min(was.last_spoke, @now)
      }
      else => after.strain.stints.get(voice) == @before.strain.stints.get(voice)
    }
  }
}

// A new prompt that isn't a set's next word begins a cue, and a voice that's due a rest gets none.
spec fn Keystroke.begins_cues_only_for_rested_voices(self, after: Session) -> Bool {
  if @moves_on(after) and after.phase is :reading(prompt) {
    prompt.word == 0 and not after.is_due_a_rest(prompt.phrase().voice, @now, @plan.settings)
  }
}

// Only such a voice is told to rest, and for the full time since it last spoke.
spec fn Keystroke.rests_only_a_tired_voice(self, after: Session) -> Bool {
  if after.phase != @before.phase and after.phase is :resting(voice, until) {
    after.is_due_a_rest(voice, @now, @plan.settings)
      and after.strain.stints.get(voice) is some(stint)
      and until == stint.last_spoke + @plan.settings.rest_seconds * 1000
  }
}

// However the clock has been set, no voice's rest runs on for more than its length after a beep.
spec fn Keystroke.bounds_rests_at_the_beep(self, after: Session) -> Bool {
  if @is_beep() {
    every voice: Text {
      not after.is_due_a_rest(voice, @now + @plan.settings.rest_seconds * 1000, @plan.settings)
    }
  }
}

// The terms that those use

spec fn Keystroke.is_beep(self) -> Bool { @step == :start and @before.phase is :stopped }

spec fn Keystroke.is_answer(self) -> Bool {
  @step is :keep | :fluff
    and @before.phase is :reading(prompt)
    and @before.elapsed(@now) - prompt.start >= double_press_ms
}

spec fn Keystroke.is_doubled(self) -> Bool {
  @before.since_beep(@now) - @before.latest_end() < double_press_ms
}

// It keeps a word that isn't the last of its set.
spec fn Keystroke.stays_in_set(self) -> Bool {
  @is_answer()
    and @step == :keep
    and @before.phase is :reading(prompt)
    and prompt.word + 1 < prompt.cue.phrases.size
}

spec fn Keystroke.moves_on(self, after: Session) -> Bool {
  after.phase != @before.phase and not @stays_in_set()
}

spec fn Session.since_beep(self, now: Int) -> Int {
  now - (@recordings.last()?.started_at else now)
}

spec fn Session.is_wanted(self, cue: Cue, plan: Plan) -> Bool {
  @log.chosen_pass(cue) is none
    and not @skipped.has(cue.first())
    and any group in plan.order { group.cues.has(cue) }
}

spec fn Session.is_due_a_rest(self, voice: Str, now: Int, settings: Settings) -> Bool {
  @strain.stints.get(voice) is some(stint)
    and stint.syllables >= settings.syllables_between_rests
    and now - stint.last_spoke < settings.rest_seconds * 1000
}
