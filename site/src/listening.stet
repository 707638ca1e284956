// What's playing. It's one thing at a time in all the windows, and nothing during a recording.
import page
import storage
import ./player { Player }
import ./rules/clips { Excerpt }
import ./session_store

// Each window changes this as it starts to play, which stops the others.
live latest_play = storage.slot<Text>("prompter-latest-play", "", on.outside_change: stop())

// The name of what's playing, such as "line 2.2".
pub var playing: Text? = none

pub fn play(name: Str, excerpts: List<Excerpt>) {
  stop()

  // The microphone would hear it.
  if session_store.is_recording_now() { return }
  @latest_play.set(page.uuid())
  @playing = name
  Player.start(excerpts)
}

pub fn stop() {
  if @playing is none { return }
  @playing = none
  Player.stop()
}

// The player has come to the end by itself.
pub fn finish() { @playing = none }

task keep_quiet_for_the_microphone {
  run while session_store.is_recording

  stop()
}
