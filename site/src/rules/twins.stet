// Finds recordings that would be cut from the same sound, as when the recorder ran on through both.
import ./beep_finder { beep_leeway_ms }
import ./session { BeepOffset }

// Where a recording's sound comes from. A file has a new id each time that it's attached, so files
// with the same name and size are taken for one.
pub data Source { file_id: Text, name: Text, size: Int, beep_at: BeepOffset }

// This recording and those that share its file and its beep, or none at all if no other does.
// `sources` goes by the recording's number, and one with no file isn't in it.
pub fn twins_of(recording: Int, sources: Map<Int, Source>) -> List<Int> {
  own = sources.get(recording) else return []
  alike = sources.keys().filter(other => {
    it = sources[other]
    it.name == own.name
      and it.size == own.size
      and (it.beep_at - own.beep_at).abs() <= beep_leeway_ms
  })

  if alike.size > 1 { alike } else { [] }
}

test "twins have a file of one name and size, and beeps within 0.1 seconds" {
  own = Source { file_id: "a", name: "a.wav", size: 100, beep_at: 2000 }
  var sources = Map<Int, Source>()
  sources[1] = own
  sources[3] = Source { ..own, file_id: "b", beep_at: 2100 }
  sources[4] = Source { ..own, beep_at: 2101 }
  sources[5] = Source { ..own, name: "A.wav" }
  sources[6] = Source { ..own, size: 101 }
  expect [1, 2, 3, 4, 5, 6, 7].map(it => twins_of(it, sources))
    == [[1, 3], [], [1, 3, 4], [3, 4], [], [], []]
}
