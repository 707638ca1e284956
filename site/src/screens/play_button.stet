import icons { Icon }
import ../attachments
import ../listening
import ../rules/clips { Excerpt }
import ../session_store

pub const wait_for_recording = "Nothing plays while a recording runs."

fn excerpts_of(positions: [Size]) -> List<Excerpt> {
  clips.excerpts_of(positions, session_store.session, attachments.wavs)
}

// Why the takes at these positions in the log can't be played, if they can't.
pub fn obstacle(positions: [Size]) -> Text? {
  if session_store.is_recording { return wait_for_recording }
  _ = excerpts_of(positions) catch reason { return reason.label }
  none
}

// `name` is what it plays, such as "line 2.2".
pub view PlayButton(name: Text, positions: List<Size>) {
  live excerpts = excerpts_of(positions) catch _ { [] }
  live is_playing = listening.playing == name
  live verb = if @is_playing { "Stop" } else { "Play" }

  // This is the only way to stop the sound, so the sound doesn't outlast it, or what it stood for.
  task stop_when_gone {
    restart on name, @excerpts

    own = name
    on_exit(() => if listening.playing == own { listening.stop() })
    await until false
  }

  <button
    class="small"
    aria-label="{@verb} {name}"
    title={obstacle(positions)}
    disabled={obstacle(positions) is not none}
    on.click={if @is_playing { listening.stop() } else { listening.play(name, @excerpts) }}
  >
    <Icon name={if @is_playing { icons.square } else { icons.play }}/>{@verb}
  </button>
}
