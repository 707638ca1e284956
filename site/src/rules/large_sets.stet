// Finds the contrasting sets that are hard to read in one go. They're only pointed out.
import ./cues { Cues }
import ./script { Script }

const most_words = 8

// `rows` are those that pair its words, in order. A row with just one of them joins nothing.
pub data LargeSet { words: Size, rows: List<Size> = [] }

pub fn find(script: Script, cues: Cues) -> List<LargeSet> {
  var sets = Map<Int, LargeSet>()
  for id, cue in cues.by_id {
    if cue.phrases.size > most_words { sets[id] = LargeSet { words: cue.phrases.size } }
  }

  for i, line in script.lines {
    if i == 0 or script.lines[i - 1].row != line.row { continue }
    id = cues.ids.get(line.phrase() else continue) else panic("every phrase has a cue")
    if edit sets.get(id) is some(set) and set.rows.last() != line.row { set.rows.push(line.row) }
  }

  sets.values()
}

// Such as "row 3" or "rows 1 to 8, 12".
pub fn LargeSet.place(self) -> Text {
  var runs = List<(Size, Size)>()
  for row in @rows {
    if edit runs.last() is some(run) and run.1 + 1 == row {
      run.1 = row
    } else {
      runs.push((row, row))
    }
  }

  named = runs.map(((first, last)) => if first == last { "{first}" } else { "{first} to {last}" })
  "{if @rows.size == 1 { "row" } else { "rows" }} {named.join(", ")}"
}
