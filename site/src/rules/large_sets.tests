import ./script { parse }

fn warnings(rows: [Text]) -> List<Text> {
  parsed = parse(rows.join("\n"))
  find(parsed, Cues(parsed.phrases(), parsed.pairs)).map(set => "{set.words} in {set.place()}")
}

test "a set's size counts each word once" {
  expect warnings([]).is_empty()
  expect warnings(["Ana: a|b|c|d|e|f|g|h", "Ana: h|a", "Luis: h|i"]).is_empty()
}

test "each large set is found, with just the rows that join it" {
  rows: List<Text> = [
    "Ana: a|b|c",
    "Ana: d|e|f",
    "Luis: a|b|c|d|e|f|g|h|i|j",
    "Ana: a",
    "Ana: x|y",
    "# Two",
    "Ana: c|d|g|h|i",
  ]
  expect warnings(rows) == ["9 in rows 1 to 2, 7", "10 in row 3"]
}
