// Which screen is showing. Each window has its own, so one can prompt while another shows the cuts.
import json { Json }
import storage
import ./booth

pub table Screen | label: Str {
  script         | "Script"
  order          | "Running order"
  booth          | "Booth"
  cuts           | "Cut list"
}

Screen is Json

live saved_screen = storage.slot("prompter-screen", Screen.script, area: :tab)

pub live screen = @saved_screen.value

pub fn show(next: Screen) {
  if @screen == :booth and next != :booth { booth.leave() }
  @saved_screen.set(next)
}
