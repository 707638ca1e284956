import ./wav { Format }

test "a ZIP of just 2 GB is allowed, counting its sheet and its own records" {
  // The clip's header is 44 bytes, the two names come twice, and the other records take 174.
  size = 2_000_000_000 - 44 - 2 * "L1.1.wavclips.csv".size - 174
  format = Format { encoding: :int16, channels: 1, rate: 8000 }
  excerpt = Excerpt { recording: 1, format, from: 44, to: 44 + size }
  clips: List<ClipFile> = [ClipFile { name: "L1.1.wav", excerpt }]
  expect not Bundle { clips, sheet: "" }.is_too_large()
  expect Bundle { clips, sheet: "x" }.is_too_large()
}
