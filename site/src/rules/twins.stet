// Finds recordings that would be cut from the same sound, as when the recorder ran on through both.
import ./beep_finder { tolerance_ms }
import ./session { BeepOffset }

// Where a recording's sound comes from. Files with the same name and size are taken for one.
pub data Source { name: Text, size: Int, beep_at: BeepOffset }

// The positions of this recording and of those that share its file and its beep, or none at all if
// no other does. A recording with no file has no source.
pub fn twins_of(index: Size, sources: [Source?]) -> List<Int> {
  own = sources[index] else return []
  alike = List.filled_by(sources.size, at => at).filter(at => {
    sources[at] is some(it)
      and it.name == own.name
      and it.size == own.size
      and (it.beep_at - own.beep_at).abs() <= tolerance_ms
  })

  if alike.size > 1 { alike } else { [] }
}

test "twins have a file of one name and size, and beeps within 0.1 seconds" {
  own = Source { name: "a.wav", size: 100, beep_at: 2000 }
  sources: List<Source?> = [
    own,
    none,
    Source { ..own, beep_at: 2100 },
    Source { ..own, beep_at: 2101 },
    Source { ..own, name: "A.wav" },
    Source { ..own, size: 101 },
    none,
  ]

  expect List.filled_by(7, it => twins_of(it, sources))
    == [[0, 2], [], [0, 2, 3], [2, 3], [], [], []]
}
