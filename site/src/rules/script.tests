fn described(text: Str) -> List<Text> {
  parse(text).lines.map(line => match line.content {
    :spoken(phrase) => "{line.label} {phrase.voice}/{phrase.note}/{phrase.text}"
    :unreadable(_, problem) => "{line.label} {problem.name}"
  })
}

test "lines are numbered within their lessons" {
  text = "Ana: Hola.\n\n## Food \r\n// A remark\n Luis ( slow, warm ) :  Pan. \nAna: Sal."
  expect described(text) == ["1.1 Ana//Hola.", "2.1 Luis/slow, warm/Pan.", "2.2 Ana//Sal."]
  expect parse(text).lines.map(line => line.lesson.title) == ["Lesson 1", "Food", "Food"]
  expect parse(text).lines.map(line => line.row) == [1, 5, 6]
}

test "each contrasting word is a line, and is paired with its neighbor" {
  text = "Mei (slow): mā | má|mǎ\nMei: hǎo"
  expect described(text)
    == ["1.1a Mei/slow/mā", "1.1b Mei/slow/má", "1.1c Mei/slow/mǎ", "1.2 Mei//hǎo"]
  expect parse(text).pairs.map(pair => "{pair.first.text}-{pair.second.text}") == ["mā-má", "má-mǎ"]
}

test "a voice on a row of its own reads the bare rows, until the lesson ends" {
  expect described("Ana (slow):\nuno\nLuis: dos\ntres\n# Next\ncuatro")
    == ["1.1 Ana/slow/uno", "1.2 Luis//dos", "1.3 Ana/slow/tres", "2.1 no_voice"]
}

test "a voice with nothing to read is a line whose words were left out" {
  expect described("Ana:\nLuis: dos\nLuis:\n\n// Slowly?\ntres\nAna:\n# Next")
    == ["1.1 no_words", "1.2 Luis//dos", "1.3 Luis//tres", "1.4 no_words"]
}

test "only the speaker's colon cuts a row" {
  expect described("Ana (tone: dry): Dijo: no (nunca).") == ["1.1 Ana/tone: dry/Dijo: no (nunca)."]
  expect described("Ana:\nSon las 10:30.") == ["1.1 Ana//Son las 10:30."]
  expect described("Voice 1: 20") == ["1.1 Voice 1//20"]
  expect described("美：你好") == ["1.1 美//你好"]
}

test "a row that can't be understood keeps its place" {
  rows = [
    "Hola", ": Hola", "Ana (slow: Hola", "Ana slow): Hola", "Ana (a) (b): Hola", "Ana: a |",
    "Ana: a | a",
  ]
  expect described(rows.join("\n")) == [
    "1.1 no_voice", "1.2 no_voice", "1.3 broken_note", "1.4 broken_note", "1.5 broken_note",
    "1.6 empty_word", "1.7 same_word",
  ]
}

const pieces: List<Text> = [
  "Ana", "é", "1", ":", "：", "(", ")", "|", " ", "\n", "\nAna: ", "#", "//",
]

test "no row of speech is dropped, and no label is used twice" (picks: List<u8>) {
  text = picks.map(pick => pieces[Int(pick) % pieces.size]).join("")
  lines = parse(text).lines
  expect Set.of(lines.map(line => line.label)).size == lines.size

  for index, whole_row in text.lines() {
    row = whole_row.trim()
    if row.is_empty() or row.starts_with("#") or row.starts_with("//") { continue }
    if row.ends_with(":") or row.ends_with("：") { continue }
    expect lines.any(line => line.row == index + 1)
  }
}
