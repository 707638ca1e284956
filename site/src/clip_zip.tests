import test_tabs
import ./beep { Beep }
import ./clip_visits {
  attach_file, correct_take, corrected_pair_with_file, noise_file, retaken_line_with_file,
  retaken_pair, retaken_pair_with_file, samples_of, type_beep, zip_from,
}
import ./rules/wav_files { Kind, chunk, format_chunk, noise, riff, wav_file }
import ./visits { Silence, press_each, start_reading, take_numbers }

with test_tabs, Beep = Silence {}

fn sheet_of(files: Map<Text, List<u8>>) -> List<Text> {
  files["clips.csv"].utf8_lossy().lines().map(line => copy line)
}

fn clip_column(files: Map<Text, List<u8>>) -> Text {
  sheet_of(files)[1..].map(line => copy (line.cut_last(',').1 else "")).join(", ")
}

// `pair_at` is the first sample of the pair's chosen reading.
fn expect_pair_clips(files: Map<Text, List<u8>>, pair_at: Int) {
  file = noise_file(10)
  for name in ["L1.1.wav", "L2.1.wav"] { expect files[name] == samples_of(file, 24_000, 32_000) }
  for name in ["L1.2a.wav", "L2.2.wav"] {
    expect files[name] == samples_of(file, pair_at, pair_at + 8000)
  }

  expect files["L1.2b.wav"] == samples_of(file, pair_at + 8000, pair_at + 16_000)
}

test "the course's ZIP has a clip for each chosen line, and the CSV with a last column" {
  tab = retaken_pair_with_file()
  files = zip_from(tab)
  expect tab.downloads()[0].name == "course-clips.zip" and files.size == 6
  expect_pair_clips(files, 48_000)

  tab.click("Download CSV")
  plain = tab.downloads()[1].body.utf8_lossy().lines()
  last = "Clip L1.1.wav L1.2a.wav L1.2b.wav L2.1.wav L2.2.wav Missing".words().list()
  expect sheet_of(files) == List.filled_by(7, i => "{plain[i]},{last[i]}")
}

test "a file that's a sample short costs the whole pair, even in a lesson with just its first word" {
  tab = retaken_pair_with_file()
  attach_file(tab, "short.wav", noise_file(10)[..44 + 2 * 63_999])
  tab.type("Clips for", "2. Two")
  files = zip_from(tab)
  expect tab.downloads()[0].name == "lesson-2-clips.zip"
  expect files.keys() == ["L2.1.wav", "clips.csv"]
    and files["L2.1.wav"] == samples_of(noise_file(10), 24_000, 32_000)
  expect clip_column(files) == "L2.1.wav, File too short, Missing"
  expect sheet_of(files)[2].starts_with("L2.2,Two,Ana,,pero,chosen,4,")
}

test "a file that ends with the last take is long enough" {
  tab = retaken_pair_with_file()
  attach_file(tab, "enough.wav", noise_file(10)[..44 + 2 * 64_000])
  expect_pair_clips(zip_from(tab), 48_000)
}

test "an earlier reading can be used when the chosen one is past the end" {
  tab = retaken_pair_with_file()
  attach_file(tab, "short.wav", noise_file(10)[..44 + 2 * 63_999])
  for button in ["Takes of line 1.2a", "Use take 2", "Done"] { tab.click(button) }
  expect_pair_clips(zip_from(tab), 32_000)
}

test "a clip keeps both channels of 24-bit or floating-point sound" {
  set_time_limit(120s)
  (tag, bits, size): (u16, u16, Int) = each((1, 24, 264_600), (3, 32, 352_800))
  kind = Kind { tag, bits, channels: 2, rate: 44_100, is_extensible: true }
  sound = noise(kind, 441_000)
  tab = retaken_pair()
  type_beep(tab, "2.005")
  chunks = [format_chunk(kind), chunk("bext", "odd"), chunk("data", sound), chunk("LIST", "INFO")]
  attach_file(tab, "B.wav", riff(chunks))

  clip = copy zip_from(tab)["L1.1.wav"]
  expect clip[20..36] == format_chunk(Kind { ..kind, is_extensible: false })[8..]
  expect clip.ends_with(
    chunk("data", sound[132_520 * kind.sample_size()..176_620 * kind.sample_size()])
  )
  expect clip.load_le32(clip.size - size - 4) == size
}

test "each recording's clips come from its own file, at its own rate" {
  tab = retaken_pair_with_file()
  start_reading(tab)
  press_each(tab, "space")
  tab.click("End recording and see the cuts")
  expect clip_column(zip_from(tab)).ends_with("L2.2.wav, No file")

  kind = Kind { rate: 48_000 }
  sound = noise(kind, 144_000)
  attach_file(tab, "B.wav", wav_file(kind, sound), recording: 2)
  type_beep(tab, "0.5", recording: 2)
  files = zip_from(tab)
  expect files["L2.3.wav"] == wav_file(kind, sound[2 * 72_000..2 * 120_000])
  expect_pair_clips(files, 48_000)
}

test "every line that has a corrected take gets its new times in the CSV, the labels and its clip" {
  tab = retaken_line_with_file()
  correct_take(tab, "1.1", 2, "5.4", "7,25")
  files = zip_from(tab)
  for name in ["L1.1.wav", "L2.1.wav"] {
    expect files[name] == samples_of(noise_file(15), 43_200, 58_000)
  }

  tab.click("Download CSV")
  rows = tab.downloads()[1].text().lines().map(line => copy line)
  expect rows[1..] == [
    "L1.1,One,Ana,,Hola.,chosen,2,1,0:00:05.40,0:00:07.25,,5.400,7.250",
    "L2.1,Two,Ana,,Hola.,chosen,2,1,0:00:05.40,0:00:07.25,,5.400,7.250",
    "L2.2,Two,Luis,,Sí.,chosen,3,1,0:00:10.00,0:00:12.00,,10.000,12.000",
  ]
  expect sheet_of(files)[1] == "{rows[1]},L1.1.wav"

  tab.click("Audacity labels for recording 1")
  expect tab.downloads()[2].text()
    == "5.400\t7.250\tTake 2 (1.1, 2.1) Hola.\n10.000\t12.000\tTake 3 (2.2) Sí.\n"
}

test "an Out past the file's end costs a line its clip, but not its take" {
  tab = retaken_line_with_file()
  correct_take(tab, "2.2", 3, "9.5", "15")
  expect zip_from(tab)["L2.2.wav"] == samples_of(noise_file(15), 76_000, 120_000)

  for (typed, kept) in [("15.001", "15.001"), ("309.5", "309.500"), ("309.501", "309.500")] {
    correct_take(tab, "2.2", 3, "9.5", typed)
    expect sheet_of(zip_from(tab))[3].ends_with(",9.500,{kept},File too short")
    expect take_numbers(tab) == "2 2 3"
  }
}

test "each word of a pair gets the clip of its own corrected take" {
  tab = corrected_pair_with_file()
  tab.click("Done")
  files = zip_from(tab)
  expect files["L1.1a.wav"] == samples_of(noise_file(15), 10_400, 16_000)
  expect files["L1.1b.wav"] == samples_of(noise_file(15), 16_000, 27_200)
}
