import json
import test_tabs { BrowserTab, css }
import ../beep { Beep }
import ../clip_visits { attach_file, noise_file, retaken_pair, retaken_pair_with_file }
import ../visits { Silence, take_numbers }

with test_tabs, Beep = Silence {}

fn counts(tab: BrowserTab) -> Text { tab.texts(css(".clip-counts li")).join(", ") }

fn reasons(tab: BrowserTab) -> Text { tab.texts(css("tbody .clip-state")).join(", ") }

test "each line says whether it will get a clip, and the reasons are counted" {
  tab = retaken_pair_with_file()
  expect reasons(tab) == "Ready, Ready, Ready, Ready, Ready, Missing"
  expect counts(tab) == "Ready 5, Missing 1, No file 0, File too short 0"

  attach_file(tab, "short.wav", noise_file(10)[..44 + 2 * 63_999])
  expect reasons(tab) == "Ready, File too short, File too short, Ready, File too short, Missing"
  expect counts(tab) == "Ready 2, Missing 1, No file 0, File too short 3"
  expect take_numbers(tab) == "1 4 5 1 4 –"
    and tab.count(css("tbody .badge"), showing: "Chosen") == 5

  tab.reload()
  expect reasons(tab) == "No file, No file, No file, No file, No file, Missing"
  expect counts(tab) == "Ready 0, Missing 1, No file 5, File too short 0"
  expect tab.is_disabled("Download clips")
}

test "a search for a word doesn't find the reasons" {
  tab = retaken_pair()
  tab.type(css("input[type=search]"), "file")
  expect reasons(tab) == ""
  tab.type(css("input[type=search]"), "perro")
  expect reasons(tab) == "No file, No file, No file"
}

test "the counts and the download follow the lesson that's picked" {
  tab = retaken_pair_with_file()
  tab.type("Clips for", "2. Two")
  expect counts(tab) == "Ready 2, Missing 1, No file 0, File too short 0"

  tab.store(:unsent, "prompter-script", json.quote("# One\nAna: Hola.\n# One\nAna: Adiós."))
  expect counts(tab) == "Ready 0, Missing 1, No file 0, File too short 0"
  expect tab.is_disabled("Download clips")

  tab.store(:unsent, "prompter-script", json.quote("# One\nAna: Hola."))
  expect tab.value("Clips for") == "0" and tab.is_enabled("Download clips")
}
