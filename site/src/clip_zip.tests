import test_tabs { BrowserTab }
import ./beep { Beep }
import ./clip_visits { attach_file, file_a, recorded, sound_a, type_beep, with_file_a }
import ./rules/unzip { unzipped }
import ./rules/wav_files { Kind, chunk, format_chunk, noise, riff, wav_file }
import ./visits { Silence, press_each, start_reading }

with test_tabs, Beep = Silence {}

fn zip_from(tab: BrowserTab) -> Map<Text, List<u8>> {
  tab.click("Download clips")
  unzipped(tab.downloads().last()?.body else panic("nothing was downloaded"))
}

// A second of file A, as a file of its own.
fn clip_of_a(first: Int) -> List<u8> { wav_file(Kind {}, sound_a()[2 * first..2 * (first + 8000)]) }

fn sheet_of(files: Map<Text, List<u8>>) -> List<Text> {
  files["clips.csv"].utf8_lossy().lines().map(line => copy line)
}

fn clip_column(files: Map<Text, List<u8>>) -> Text {
  sheet_of(files)[1..].map(line => copy (line.cut_last(',').1 else "")).join(", ")
}

fn expect_clips_of_a(files: Map<Text, List<u8>>, pair_at: Int) {
  for name in ["L1.1.wav", "L2.1.wav"] { expect files[name] == clip_of_a(24_000) }
  for name in ["L1.2a.wav", "L2.2.wav"] { expect files[name] == clip_of_a(pair_at) }
  expect files["L1.2b.wav"] == clip_of_a(pair_at + 8000)
}

test "the course's ZIP has a clip for each chosen line, and the CSV with a last column" {
  tab = with_file_a()
  files = zip_from(tab)
  expect tab.downloads()[0].name == "course-clips.zip" and files.size == 6
  expect_clips_of_a(files, 48_000)

  tab.click("Download CSV")
  plain = tab.downloads()[1].body.utf8_lossy().lines()
  last = "Clip L1.1.wav L1.2a.wav L1.2b.wav L2.1.wav L2.2.wav Missing".words().list()
  expect sheet_of(files) == List.filled_by(7, i => "{plain[i]},{last[i]}")
}

test "a file that's a sample short costs the whole pair, even in a lesson with just its first word" {
  tab = with_file_a()
  attach_file(tab, "short.wav", file_a()[..44 + 2 * 63_999])
  tab.type("Clips for", "2. Two")
  files = zip_from(tab)
  expect tab.downloads()[0].name == "lesson-2-clips.zip"
  expect files.keys() == ["L2.1.wav", "clips.csv"] and files["L2.1.wav"] == clip_of_a(24_000)
  expect clip_column(files) == "L2.1.wav, File too short, Missing"
  expect sheet_of(files)[2].starts_with("L2.2,Two,Ana,,pero,chosen,4,")
}

test "a file that ends with the last take is long enough" {
  tab = with_file_a()
  attach_file(tab, "enough.wav", file_a()[..44 + 2 * 64_000])
  expect_clips_of_a(zip_from(tab), 48_000)
}

test "an earlier reading can be used when the chosen one is past the end" {
  tab = with_file_a()
  attach_file(tab, "short.wav", file_a()[..44 + 2 * 63_999])
  for button in ["Takes of line 1.2a", "Use take 2", "Done"] { tab.click(button) }
  expect_clips_of_a(zip_from(tab), 32_000)
}

test "a clip keeps both channels of 24-bit or floating-point sound" {
  set_time_limit(120s)
  (tag, bits, size): (u16, u16, Int) = each((1, 24, 264_600), (3, 32, 352_800))
  kind = Kind { tag, bits, channels: 2, rate: 44_100, is_extensible: true }
  sound = noise(kind, 441_000)
  tab = recorded()
  type_beep(tab, "2.005")
  chunks = [format_chunk(kind), chunk("bext", "odd"), chunk("data", sound), chunk("LIST", "INFO")]
  attach_file(tab, "B.wav", riff(chunks))

  clip = copy zip_from(tab)["L1.1.wav"]
  expect clip[20..36] == format_chunk(Kind { ..kind, is_extensible: false })[8..]
  expect clip.ends_with(
    chunk("data", sound[132_520 * kind.sample_size()..176_620 * kind.sample_size()])
  )
  expect clip.load_le32(clip.size - size - 4) == size
}

test "each recording's clips come from its own file, at its own rate" {
  tab = with_file_a()
  start_reading(tab)
  press_each(tab, "space")
  tab.click("End recording and see the cuts")
  expect clip_column(zip_from(tab)).ends_with("L2.2.wav, No file")

  kind = Kind { rate: 48_000 }
  sound = noise(kind, 144_000)
  attach_file(tab, "B.wav", wav_file(kind, sound), recording: 2)
  type_beep(tab, "0.5", recording: 2)
  files = zip_from(tab)
  expect files["L2.3.wav"] == wav_file(kind, sound[2 * 72_000..2 * 120_000])
  expect_clips_of_a(files, 48_000)
}
