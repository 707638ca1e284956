// Plays stretches of a recorder's file.
import browser
import widgets/toasts
import ./attachments
import ./listening
import ./rules/clips { Excerpt }

// This is a port so that a test can hear it. The excerpts are all from one recording.
pub port Player {
  start(excerpts: List<Excerpt>) keeps
  stop() keeps
}

pub data BrowserPlayer {}

pub BrowserPlayer is Player {
  fn start(self, excerpts: List<Excerpt>) { play_to_the_end(excerpts) }

  fn stop(self) { play_to_the_end.stop() }
}

action play_to_the_end(excerpts: List<Excerpt>) {
  restart if running

  source = copy attachments.all.get(excerpts[0].recording)?.file else panic("an excerpt has a file")
  if not await play(source.wav_of(excerpts)) {
    advice = "{source.name} couldn’t be played. If it has been moved or changed, attach it again."
    toasts.show(advice, kind: :error, duration: 10s)
  }

  listening.finish()
}

// Returns false if it fails. An audio element reads as it plays, so it needs little memory.
fn play(wav: Blob) -> Bool {
  address = URL.create_object_url(wav)
  audio = document.create_element("audio")
  audio.src = address

  // With its source gone, not even a keyboard's media key can start it again.
  on_exit(() => {
    audio.pause()
    audio.remove_attribute("src")
    audio.load()
    URL.revoke_object_url(address)
  })

  await audio.play() catch _ { return false }
  _ = await race(() => await audio.next_pause(), () => await audio.next_error())
  audio.error is none
}
