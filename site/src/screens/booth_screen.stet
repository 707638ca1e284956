// The prompter's frame: what's being recorded above the stage, and the controls below it.
import widgets/shortcuts
import ../booth
import ../booth_keys
import ../course
import ../cuts
import ../rules/groups { part_of }
import ../session_store
import ../timekeeper
import ./parts { NoScript }
import ./stage { Stage }

pub view BoothScreen() {
  if course.order.is_empty() and not session_store.is_recording {
    <NoScript/>
  } else {
    <div id="booth" class="booth" tabindex="-1">
      <Meters/>
      <Stage/>
      <Neighbors/>
      <Controls/>
    </div>
  }
}

view Meters() {
  live covered = cuts.all.size - cuts.missing_count
  live part = match session_store.session.phase {
    :reading(prompt) => some(part_of(prompt.cue))
    else => booth.upcoming.first().map(cue => part_of(cue))
  }

  <div class="meters">
    <label>
      "{@covered} of {cuts.all.size.with_noun("lesson line", "lesson lines")} covered"
      <progress max={cuts.all.size} value={@covered}></progress>
    </label>
    if @part is some(part) {
      spoken =
        session_store.session.syllables_since_rest(part.voice, timekeeper.now, course.settings)
      limit = course.settings.syllables_between_rests
      <p class="part">{part.title()}</p>
      if course.settings.rest_seconds > 0 {
        <label class="strain">
          "{spoken} of {limit} syllables before a rest"
          <progress max={limit} value={min(spoken, limit)}></progress>
        </label>
      }
    }
  </div>
}

view Neighbors() {
  <div class="neighbors">
    <p class="last" role="status">
      if session_store.is_recording and session_store.log.takes.last() is some(latest) {
        <small class="verdict-{latest.verdict.name}">
          "Take {session_store.log.takes.size} {latest.verdict.name}"
        </small>
        <bdi class="spoken">{latest.phrase.text}</bdi>
      }
    </p>
    if booth.upcoming.first() is some(cue) {
      <p class="next"><small>"Next"</small><bdi class="spoken">{cue.text()}</bdi></p>
    }
  </div>
}

view Controls() {
  <div class="controls">
    // This holds the main button's place, so that one tap too many doesn't land on another.
    if booth_keys.commands.all(command => command.keys != "space") { <span class="vacant"></span> }
    for command in booth_keys.commands key command.keys {
      <button
        class.primary={command.keys == "space"}
        class.fluff={command.id == :fluff}
        aria-label={command.label}
        on.click={booth.press(command.id, event.time_stamp)}
      >
        {command.label}<shortcuts.KeyCaps keys={command.keys}/>
      </button>
    }
    if session_store.is_recording {
      <button class="ghost finish" on.click={booth.press(:stop, event.time_stamp)}>
        "End recording"
      </button>
    }
  </div>
}
