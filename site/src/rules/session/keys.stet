// What happens in the booth at each key, and what it asks for next.
part of session

// Nobody reads a phrase this fast, so a key that comes sooner is a double press.
const double_press_ms = 300

// A prompt that has shown for this long has been left behind.
const longest_prompt_ms = 5 * 60 * 1000

// After this long without a take, the recorder may well have been switched off.
const longest_lull_ms = 15 * 60 * 1000

pub data Plan { order: List<Group>, settings: Settings }

pub type Step = start | go | keep | fluff | redo_last | skip | pause | cut_rest_short | stop

// The time that a prompt has been showing isn't a silence, since the actor may be speaking.
pub fn Session.syllables_since_rest(self, voice: Str, now: Int, settings: Settings) -> Int {
  claim if @phase is :reading(prompt)
      and @recordings.last() is some(file)
      and now >= file.started_at {
    result == match @strain.stints.get(voice) {
      some(it) if file.started_at + prompt.start - it.last_spoke < settings.rest_seconds * 1000 =>
        it.syllables
      else => 0
    }
  }

  shown_for = if @phase is :reading(prompt) { @elapsed(now) - prompt.start } else { 0 }
  @strain.syllables(voice, now - shown_for, settings)
}

pub fn Session.is_abandoned(self, now: Int) -> Bool {
  @phase is :reading(prompt) and @elapsed(now) - prompt.start >= longest_prompt_ms
}

pub fn Session.is_stale(self, now: Int) -> Bool {
  @phase is :standby | :resting(_, _) and @elapsed(now) - @latest_end() >= longest_lull_ms
}

// A step that makes no sense in the current phase does nothing. `now` is when its key was pressed,
// which on a busy page can be before the beep that an earlier key asked for.
pub fn Session.apply(edit self, step: Step, plan: Plan, now: Int) {
  // key_claims.stet spells these out, under the same headings.
  spec stroke = Keystroke { before: old self, step, plan, now }

  // Takes
  claim stroke.keeps_every_take(self)
  claim stroke.changes_verdicts_only_to_take_back(self)
  claim stroke.logs_a_take_just_when_answered(self)
  claim stroke.logs_what_was_prompted(self)

  // Times
  claim stroke.starts_the_clock_and_never_moves_it(self)
  claim stroke.times_a_prompt_from_its_key(self)
  claim stroke.times_a_take_from_prompt_to_key(self)
  claim stroke.ignores_a_double_press(self)

  // Prompts
  claim stroke.leads_on_through_a_set(self)
  claim stroke.asks_only_for_what_is_wanted(self)
  claim stroke.changes_group_only_on_go(self)
  claim stroke.goes_on_while_anything_is_wanted(self)
  claim stroke.remembers_what_was_skipped(self)

  // Rests
  claim stroke.counts_syllables(self)
  claim stroke.begins_cues_only_for_rested_voices(self)
  claim stroke.rests_only_a_tired_voice(self)
  claim stroke.bounds_rests_at_the_beep(self)

  match (step, copy @phase) {
    (:start, :stopped) => @start(now)
    (:go | :keep | :fluff, _) if @is_double_press(now) => {}
    (:go, :standby) => @prompt_next(plan, now)
    (:go, :resting(_, until)) if now >= until => @prompt_next(plan, now)
    (:keep, :reading(_)) => @end_take(:kept, plan, now)
    (:fluff, :reading(_)) => @end_take(:fluffed, plan, now)
    (:redo_last, _) => @redo_last(plan, now)
    (:skip, :reading(prompt)) => {
      @skipped.push(prompt.cue.first())
      @move_on(plan, now)
    }
    (:pause, _) => @pause()
    (:cut_rest_short, :resting(voice, _)) => {
      @strain.forget(voice)
      @phase = :standby
    }
    (:stop, _) => {
      @phase = :stopped
      @skipped.clear()
    }
    else => {}
  }
}

// Whether this is too soon after the key that brought the prompt, or even before it. With no
// prompt, it's counted from the beep or the key that ended the latest take.
fn Session.is_double_press(self, now: Int) -> Bool {
  file = @recordings.last() else return false
  earlier_press = if @phase is :reading(prompt) { prompt.start } else { @latest_end() }
  now - file.started_at - earlier_press < double_press_ms
}

fn Session.start(edit self, now: Int) {
  claim @recordings == old @recordings + [Recording { started_at: now }]

  @phase = :standby
  @recordings.push(Recording { started_at: now })
  @strain.bring_back_to(now)
}

fn Session.end_take(edit self, verdict: Verdict, plan: Plan, now: Int) {
  require not @is_double_press(now)

  :reading(prompt) = copy @phase else return
  (phrase, start, end) = (prompt.phrase(), prompt.start, @elapsed(now))
  @phase = :standby
  @strain.add(phrase, now - (end - start), now, plan.settings)
  @log.add(Take { phrase, pass: prompt.pass, recording: @recordings.size, start, end, verdict })

  if verdict == :kept and prompt.word + 1 < prompt.cue.phrases.size {
    @phase = :reading(Prompt { ..prompt, word: prompt.word + 1, start: end })
  } else {
    @move_on(plan, now)
  }
}

// The cue of the latest take, if that was kept and so could still be taken back.
pub fn Session.last_kept(self, plan: Plan) -> Cue? {
  claim if result is some(cue) {
    @log.takes.last() is some(it) and it.verdict == :kept and cue.phrases.has(it.phrase)
  }

  latest = try @log.takes.last()
  if latest.verdict != :kept { return none }
  plan.order.flat_map(group => group.cues).first_where(cue => cue.phrases.has(latest.phrase))
}

fn Session.redo_last(edit self, plan: Plan, now: Int) {
  cue = @last_kept(plan) else return
  @log.reject(cue)

  // If that was the first half of the pair that's showing, the second half is no use. The prompt's
  // cue may not be this one, since the script can be edited while it shows.
  if @phase is :reading(prompt) and (prompt.word > 0 or prompt.cue == cue) { @move_on(plan, now) }
}

// Goes straight to the next cue, but waits for a key wherever the voice or the speed changes.
fn Session.move_on(edit self, plan: Plan, now: Int) {
  proved require @phase is not :stopped

  @phase = :standby
  next = @upcoming(plan).first() else return
  is_tired = @strain.rest_ends(next.first().voice, now, plan.settings) is not none
  if is_tired or @part == part_of(next) { @prompt_next(plan, now) }
}

fn Session.prompt_next(edit self, plan: Plan, now: Int) {
  proved require @phase is not :stopped

  // A voice that's due a rest is never given a new cue.
  claim if @phase is :reading(prompt) {
    @strain.syllables(prompt.phrase().voice, now, plan.settings)
      < plan.settings.syllables_between_rests
  }

  @phase = :standby
  cue = @upcoming(plan).first() else return
  voice = cue.first().voice
  @part = part_of(cue)
  if @strain.rest_ends(voice, now, plan.settings) is some(until) {
    @phase = :resting(voice, until)
  } else {
    // Takes mustn't overlap, even if the computer's clock has been set back.
    start = max(@latest_end(), @elapsed(now))
    @phase = :reading(Prompt { cue, word: 0, pass: @log.next_pass(), start })
  }
}

// The cues that follow the one that's showing, up to the end of a group. The current group is
// finished first, and then the same voice's others, so that an actor only comes in once.
pub fn Session.upcoming(self, plan: Plan) -> List<Cue> {
  claim every cue in result { @is_wanted(cue, plan) }
  claim if result.is_empty() and @phase is not :reading(_) {
    every cue: Cue { not @is_wanted(cue, plan) }
  }

  for group in plan.order.sorted_by(it => (@part != it.part, @part?.voice != it.part.voice)) {
    cues = @waiting_in(group, plan.settings)
    if not cues.is_empty() { return cues }
  }

  []
}

fn Session.waiting_in(self, group: Group, settings: Settings) -> List<Cue> {
  var cues = group.cues.filter(cue => not @skipped.has(cue.first()))
  var next_pass = @log.next_pass()
  if @phase is :reading(prompt) {
    cues.retain(cue => cue != prompt.cue)
    next_pass = prompt.pass + 1
  }

  queue.waiting(cues, @log, next_pass, settings.retake_gap)
}

pub fn Session.pause(edit self) {
  if @phase is :reading(_) { @phase = :standby }
}
