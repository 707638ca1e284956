// The tone that marks 0:00 on the recorder's file.
import browser

// This is a port so that a test can hear it.
pub port Beep {
  play() keeps
}

pub data Loudspeaker {}

pub Loudspeaker is Beep {
  fn play(self) { play_tone() }
}

// A browser allows sound only after a click or a key press, so this is made for the first beep.
var audio: AudioContext? = none

fn play_tone() {
  if @audio is none and window.supports("AudioContext") { @audio = AudioContext() }
  context = @audio else return
  tone = OscillatorNode(context, frequency: 1000.0)
  volume = GainNode(context, gain: 0.25)
  tone.connect(volume)
  volume.connect(context.destination)
  tone.start(context.current_time)
  tone.stop(context.current_time + 0.25)
}
