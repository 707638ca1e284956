// The middle of the booth, which tells the actor the one thing to do now.
import viewport
import ../booth
import ../course
import ../cuts
import ../navigation
import ../rules/groups { part_of }
import ../rules/queue
import ../rules/session { Prompt }
import ../session_store
import ../timekeeper

// Text that's longer than this is set smaller, so that it fits without scrolling.
const longest_large_text = 60

// A larger set is shown a page at a time, which leaves room for the buttons.
const words_on_a_page = 8

pub view Stage() {
  live next_part = booth.upcoming.first().map(cue => part_of(cue))
  live is_stale = session_store.session.is_stale(timekeeper.now)

  <div class="stage" aria-live="polite">
    match (session_store.session.phase, @next_part) {
      (:reading(prompt), _) => <Reading prompt={prompt}/>
      (_, none) => <Finished/>
      _ if @is_stale => <Stale/>
      (:resting(voice, _), _) => <Resting voice={voice}/>
      (:stopped, _) => {
        <p class="slate">"Recording {session_store.session.recordings.size + 1}"</p>
        <h1>"Start your recorder"</h1>
        <p class="hint">
          "This page keeps time, and records no sound. With the recorder running on a new file, "
          "press Space. Let the microphone hear the beep, since every take is timed from it."
        </p>
      }
      (:standby, some(part)) => {
        <p class="slate">"Standing by"</p>
        <h1>"{part.voice}, at a {part.speed.name} pace"</h1>
        <p class="hint">
          "Leave the recorder running. After each phrase, press Space if it was good, or F if it was fluffed."
        </p>
      }
    }
  </div>
}

view Reading(prompt: Prompt) {
  // Even a few words can be too long for the window.
  task keep_in_view {
    restart on prompt, viewport.width, viewport.height

    await next_draw()
    Window.scroll_into_view("word-{prompt.word}")
  }

  cue = prompt.cue
  uses = course.labels_of(prompt.phrase()).size
  first = prompt.word - prompt.word % words_on_a_page
  shown = cue.phrases[first..min(first + words_on_a_page, cue.phrases.size)]

  <p class="slate">
    <span>"Take {session_store.log.next_number()}"</span>
    if queue.is_retake(cue, session_store.log) { <span class="retake">"Retake"</span> }
    if cue.is_contrast() {
      <span class="pair">"Contrast, {prompt.word + 1} of {cue.phrases.size}"</span>
    }
    if uses > 1 { <span>"Used {uses} times"</span> }
  </p>
  <div class="words" class.long={cue.text().char_count() > longest_large_text}>
    for i, phrase in shown key phrase {
      <bdi id="word-{first + i}" aria-current={first + i == prompt.word}>{phrase.text}</bdi>
    }
  </div>
  <p class="note">{prompt.phrase().note}</p>
}

view Resting(voice: Str) {
  is_over = booth.rest_seconds_left == 0

  <div class="breath" class.over={is_over} role="timer">"{booth.rest_seconds_left}"</div>
  <h1>
    if is_over { "Ready when you are" } else { "Rest your voice, {voice}" }
  </h1>
  <p class="hint">"Have a sip of water. Leave the recorder running."</p>
}

view Stale() {
  <h1>"Is the recorder still running?"</h1>
  <p class="hint">
    "Nothing has been read for a while. If the recorder was stopped, end this recording and start "
    "another, or the times won’t match its file."
  </p>
}

view Finished() {
  if cuts.missing_count == 0 {
    <h1>"That’s a wrap"</h1>
    <p class="hint">"Every lesson line has its take."</p>
  } else {
    <h1>"{cuts.missing_count.with_noun("line is", "lines are")} still missing"</h1>
    <p class="hint">"What’s left was skipped, or can’t be read from the script."</p>
  }
  <div class="row">
    if not session_store.session.skipped.is_empty() and session_store.session.part is some(part) {
      <button on.click={booth.turn_to(part)}>"Bring back what was skipped"</button>
    }
    <button class="primary" on.click={wrap_up()}>
      if session_store.is_recording { "End recording and see the cuts" } else { "See the cuts" }
    </button>
  </div>
}

fn wrap_up() {
  booth.end_recording()
  navigation.show(:cuts)
}
