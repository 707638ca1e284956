// What happens in the booth at each key, and what it asks for next.
part of session

// Nobody reads a phrase this fast, so a key that comes sooner is a double press.
const double_press_ms = 300

// A prompt that has shown for this long has been left behind.
const longest_prompt_ms = 5 * 60 * 1000

// After this long without a take, the recorder may well have been switched off.
const longest_lull_ms = 15 * 60 * 1000

pub data Plan { order: List<Group>, settings: Settings }

pub type Step = start | go | keep | fluff | redo_last | skip | pause | cut_rest_short | stop

// The time that a prompt has been showing isn't a silence, since the actor may be speaking.
pub fn Session.syllables_since_rest(self, voice: Str, now: Int, settings: Settings) -> Int {
  claim if @phase is :reading(prompt)
      and @recordings.last() is some(file)
      and now >= file.started_at {
    result == match @strain.stints.get(voice) {
      some(it) if file.started_at + prompt.start - it.last_spoke < settings.rest_seconds * 1000 =>
        it.syllables
      else => 0
    }
  }

  shown_for = if @phase is :reading(prompt) { @elapsed(now) - prompt.start } else { 0 }
  @strain.syllables(voice, now - shown_for, settings)
}

pub fn Session.is_abandoned(self, now: Int) -> Bool {
  @phase is :reading(prompt) and @elapsed(now) - prompt.start >= longest_prompt_ms
}

pub fn Session.is_stale(self, now: Int) -> Bool {
  @phase is :standby | :resting(_, _) and @elapsed(now) - @latest_end() >= longest_lull_ms
}

// A step that makes no sense in the current phase does nothing. `now` is when its key was pressed,
// which on a busy page can be before the beep that an earlier key asked for.
pub fn Session.apply(edit self, step: Step, plan: Plan, now: Int) {
  // No key loses a take, or changes its number, its words or its time.
  claim every i, was in old @log.takes {
    @log.takes[i] == Take { ..was, verdict: @log.takes[i].verdict }
  }

  // Only taking one back changes a verdict, and then just those of the latest take's cue.
  claim if step == :redo_last and old @last_kept(plan) is some(cue) {
    @log.chosen_pass(cue) is none and differs_only_in_verdicts(@log.takes, old @log.takes, cue)
  } else {
    (old @log.takes).is_prefix_of(@log.takes)
  }

  // A take is logged just when a prompt is answered, and it has the words that were showing.
  spec is_answered = step is :keep | :fluff
    and old @phase is :reading(prompt)
    and old @elapsed(now) - prompt.start >= double_press_ms
  claim @log.takes.size == old @log.takes.size + if is_answered { 1 } else { 0 }
  claim if is_answered and old @phase is :reading(prompt) and @log.takes.last() is some(added) {
    added.phrase == prompt.phrase() and (added.verdict == :kept) == (step == :keep)
  }

  // Each take adds its syllables to its voice's count, and only ending a rest early clears that.
  claim every voice: Text {
    match old @phase {
      :reading(prompt) if is_answered and prompt.phrase().voice == voice => {
        @strain.stints.get(voice) is some(stint)
          and stint.last_spoke == now
          and stint.syllables
            == old @syllables_since_rest(voice, now, plan.settings)
              + syllables.count(prompt.phrase().text)
      }
      :resting(resting, _) if step == :cut_rest_short and resting == voice =>
        not @strain.stints.has(voice)
      :stopped if step == :start and old @strain.stints.get(voice) is some(was) => {
        @strain.stints.get(voice) is some(stint)
          and stint.syllables == was.syllables
          and stint.last_spoke == min(was.last_spoke, now)
      }
      else => @strain.stints.get(voice) == old @strain.stints.get(voice)
    }
  }

  // A word that's kept leads straight to the next of its set, even if a rest is due.
  spec goes_on = is_answered
    and step == :keep
    and old @phase is :reading(prompt)
    and prompt.word + 1 < prompt.cue.phrases.size
  claim if goes_on and old @phase is :reading(was) {
    @phase is :reading(next)
      and next.cue == was.cue
      and next.pass == was.pass
      and next.word == was.word + 1
  }

  // Any other new prompt begins a cue, and a voice that's due a rest is never given one.
  claim if @phase != old @phase and not goes_on and @phase is :reading(prompt) {
    prompt.word == 0 and not @is_due_a_rest(prompt.phrase().voice, now, plan.settings)
  }

  // Only such a voice is told to rest, and for the full time since it last spoke.
  claim if @phase != old @phase and @phase is :resting(voice, until) {
    @is_due_a_rest(voice, now, plan.settings)
      and @strain.stints.get(voice) is some(stint)
      and until == stint.last_spoke + plan.settings.rest_seconds * 1000
  }

  // The booth never asks for what already has a take, and will go on until nothing else is left.
  claim if @phase != old @phase and not goes_on and @phase is :reading(prompt) {
    @is_wanted(prompt.cue, plan)
  }

  // Only Start reading changes the voice or the speed, so nobody runs on into another's lines.
  claim if @phase != old @phase and not goes_on and @phase is :reading(prompt) {
    @part == part_of(prompt.cue) and (step == :go or @part == old @part)
  }

  // A doubled key never prompts over the beep, or runs through the wait for a new voice or speed.
  spec is_doubled = old @since_beep(now) - old @latest_end() < double_press_ms
  claim if is_doubled and step is :go | :keep | :fluff { identical(self, old self) }

  spec is_ready = old @phase is :standby or (old @phase is :resting(_, until) and now >= until)
  claim if step == :go and is_ready and not is_doubled {
    @phase is :reading(_)
      or (@phase is :resting(_, until) and until > now)
      or every cue: Cue { not @is_wanted(cue, plan) }
  }

  claim @skipped == match (step, old @phase) {
    (:skip, :reading(prompt)) => old @skipped + [prompt.cue.first()]
    (:stop, _) => []
    else => old @skipped
  }

  // A recording's clock starts at its key and is never moved.
  claim if step == :start and old @phase is :stopped {
    @phase is :standby and @recordings == old @recordings + [Recording { started_at: now }]
  } else {
    @recordings == old @recordings
      and (@phase is :stopped) == (step == :stop or old @phase is :stopped)
  }

  // However the clock has been set, no voice's rest runs on for more than its length after a beep.
  claim if step == :start and old @phase is :stopped {
    every voice: Text {
      not @is_due_a_rest(voice, now + plan.settings.rest_seconds * 1000, plan.settings)
    }
  }

  // By that clock, a take runs from its prompt to its key. Only a clock that's been set back makes
  // it start anywhere else.
  claim if @phase != old @phase and @phase is :reading(prompt) {
    prompt.start == max(@since_beep(now), @latest_end())
  }

  claim if is_answered and old @phase is :reading(prompt) and @log.takes.last() is some(added) {
    added.recording == @recordings.size
      and added.corrected is none
      and added.start == prompt.start
      and added.end == @since_beep(now)
  }

  match (step, copy @phase) {
    (:start, :stopped) => @start(now)
    (:go | :keep | :fluff, _) if @is_double_press(now) => {}
    (:go, :standby) => @prompt_next(plan, now)
    (:go, :resting(_, until)) if now >= until => @prompt_next(plan, now)
    (:keep, :reading(_)) => @end_take(:kept, plan, now)
    (:fluff, :reading(_)) => @end_take(:fluffed, plan, now)
    (:redo_last, _) => @redo_last(plan, now)
    (:skip, :reading(prompt)) => {
      @skipped.push(prompt.cue.first())
      @move_on(plan, now)
    }
    (:pause, _) => @pause()
    (:cut_rest_short, :resting(voice, _)) => {
      @strain.forget(voice)
      @phase = :standby
    }
    (:stop, _) => {
      @phase = :stopped
      @skipped.clear()
    }
    else => {}
  }
}

spec fn Session.since_beep(self, now: Int) -> Int {
  now - (@recordings.last()?.started_at else now)
}

spec fn Session.is_wanted(self, cue: Cue, plan: Plan) -> Bool {
  @log.chosen_pass(cue) is none
    and not @skipped.has(cue.first())
    and any group in plan.order { group.cues.has(cue) }
}

spec fn Session.is_due_a_rest(self, voice: Str, now: Int, settings: Settings) -> Bool {
  @strain.stints.get(voice) is some(stint)
    and stint.syllables >= settings.syllables_between_rests
    and now - stint.last_spoke < settings.rest_seconds * 1000
}

// Whether this is too soon after the key that brought the prompt, or even before it. With no
// prompt, it's counted from the beep or the key that ended the latest take.
fn Session.is_double_press(self, now: Int) -> Bool {
  file = @recordings.last() else return false
  earlier_press = if @phase is :reading(prompt) { prompt.start } else { @latest_end() }
  now - file.started_at - earlier_press < double_press_ms
}

fn Session.start(edit self, now: Int) {
  claim @recordings == old @recordings + [Recording { started_at: now }]

  @phase = :standby
  @recordings.push(Recording { started_at: now })
  @strain.bring_back_to(now)
}

fn Session.end_take(edit self, verdict: Verdict, plan: Plan, now: Int) {
  proved require not @is_double_press(now)

  :reading(prompt) = copy @phase else return
  (phrase, start, end) = (prompt.phrase(), prompt.start, @elapsed(now))
  @phase = :standby
  @strain.add(phrase, now - (end - start), now, plan.settings)
  @log.add(Take { phrase, pass: prompt.pass, recording: @recordings.size, start, end, verdict })

  if verdict == :kept and prompt.word + 1 < prompt.cue.phrases.size {
    @phase = :reading(Prompt { ..prompt, word: prompt.word + 1, start: end })
  } else {
    @move_on(plan, now)
  }
}

// The cue of the latest take, if that was kept and so could still be taken back.
pub fn Session.last_kept(self, plan: Plan) -> Cue? {
  claim if result is some(cue) {
    @log.takes.last() is some(it) and it.verdict == :kept and cue.phrases.has(it.phrase)
  }

  latest = try @log.takes.last()
  if latest.verdict != :kept { return none }
  plan.order.flat_map(group => group.cues).first_where(cue => cue.phrases.has(latest.phrase))
}

fn Session.redo_last(edit self, plan: Plan, now: Int) {
  cue = @last_kept(plan) else return
  @log.reject(cue)

  // If that was the first half of the pair that's showing, the second half is no use. The prompt's
  // cue may not be this one, since the script can be edited while it shows.
  if @phase is :reading(prompt) and (prompt.word > 0 or prompt.cue == cue) { @move_on(plan, now) }
}

// Goes straight to the next cue, but waits for a key wherever the voice or the speed changes.
fn Session.move_on(edit self, plan: Plan, now: Int) {
  proved require @phase is not :stopped

  @phase = :standby
  next = @upcoming(plan).first() else return
  is_tired = @strain.rest_ends(next.first().voice, now, plan.settings) is not none
  if is_tired or @part == part_of(next) { @prompt_next(plan, now) }
}

fn Session.prompt_next(edit self, plan: Plan, now: Int) {
  proved require @phase is not :stopped

  // A voice that's due a rest is never given a new cue.
  claim if @phase is :reading(prompt) {
    @strain.syllables(prompt.phrase().voice, now, plan.settings)
      < plan.settings.syllables_between_rests
  }

  @phase = :standby
  cue = @upcoming(plan).first() else return
  voice = cue.first().voice
  @part = part_of(cue)
  if @strain.rest_ends(voice, now, plan.settings) is some(until) {
    @phase = :resting(voice, until)
  } else {
    // Takes mustn't overlap, even if the computer's clock has been set back.
    start = max(@latest_end(), @elapsed(now))
    @phase = :reading(Prompt { cue, word: 0, pass: @log.next_pass(), start })
  }
}

// The cues that follow the one that's showing, up to the end of a group. The current group is
// finished first, and then the same voice's others, so that an actor only comes in once.
pub fn Session.upcoming(self, plan: Plan) -> List<Cue> {
  claim every cue in result { @is_wanted(cue, plan) }
  claim if result.is_empty() and @phase is not :reading(_) {
    every cue: Cue { not @is_wanted(cue, plan) }
  }

  for group in plan.order.sorted_by(it => (@part != it.part, @part?.voice != it.part.voice)) {
    cues = @waiting_in(group, plan.settings)
    if not cues.is_empty() { return cues }
  }

  []
}

fn Session.waiting_in(self, group: Group, settings: Settings) -> List<Cue> {
  var cues = group.cues.filter(cue => not @skipped.has(cue.first()))
  var next_pass = @log.next_pass()
  if @phase is :reading(prompt) {
    cues.retain(cue => cue != prompt.cue)
    next_pass = prompt.pass + 1
  }

  queue.waiting(cues, @log, next_pass, settings.retake_gap)
}

pub fn Session.pause(edit self) {
  if @phase is :reading(_) { @phase = :standby }
}
