fn described(text: Str, cast: Str = "") -> List<Text> {
  parse(text, cast: Cast(cast)).lines.map(line => match line.content {
    :spoken(phrase) => "{line.label} {phrase.voice}/{phrase.note}/{phrase.text}"
    :unreadable(_, problem) => "{line.label} {problem.name}"
  })
}

test "lines are numbered within their lessons" {
  text = "Ana: Hola.\n\n## Food \r\n// A remark\n Luis ( slow, warm ) :  Pan. \nAna: Sal."
  expect described(text) == ["1.1 Ana//Hola.", "2.1 Luis/slow, warm/Pan.", "2.2 Ana//Sal."]
  expect parse(text).lines.map(line => line.lesson.title) == ["Lesson 1", "Food", "Food"]
  expect parse(text).lines.map(line => line.row) == [1, 5, 6]
}

test "each contrasting word is a line, and is paired with its neighbor" {
  text = "Mei (slow): mā | má|mǎ\nMei: hǎo"
  expect described(text)
    == ["1.1a Mei/slow/mā", "1.1b Mei/slow/má", "1.1c Mei/slow/mǎ", "1.2 Mei//hǎo"]
  expect parse(text).pairs.map(pair => "{pair.first.text}-{pair.second.text}") == ["mā-má", "má-mǎ"]
}

test "a voice on a row of its own reads the bare rows, until the lesson ends" {
  expect described("Ana (slow):\nuno\nLuis: dos\ntres\n# Next\ncuatro")
    == ["1.1 Ana/slow/uno", "1.2 Luis//dos", "1.3 Ana/slow/tres", "2.1 no_voice"]
}

test "a voice with nothing to read is a line whose words were left out" {
  expect described("Ana:\nLuis: dos\nLuis:\n\n// Slowly?\ntres\nAna:\n# Next")
    == ["1.1 no_words", "1.2 Luis//dos", "1.3 Luis//tres", "1.4 no_words"]
}

test "the rows under a mistyped voice aren't given to the voice before it" {
  expect described("Ana:\nHola\nLuis (slow:\nHola")
    == ["1.1 Ana//Hola", "1.2 broken_note", "1.3 no_voice"]
}

test "only the speaker's colon cuts a row" {
  expect described("Ana (tone: dry): Dijo: no (nunca).") == ["1.1 Ana/tone: dry/Dijo: no (nunca)."]
  expect described("Ana:\nSon las 10:30.") == ["1.1 Ana//Son las 10:30."]
  expect described("Voice 1: 20") == ["1.1 Voice 1//20"]
  expect described("美：你好") == ["1.1 美//你好"]
}

test "a colon after a member's name isn't a time's, even between digits" {
  expect described("老师：\n请跟我读\n学生1：3个苹果\n学生1：你好", cast: "老师，学生1")
    == ["1.1 老师//请跟我读", "1.2 学生1//3个苹果", "1.3 学生1//你好"]

  text = "Speaker 2:3 teas\nNarrator:\nAt 10:30.\nSpeaker 2:3 teas\nSpeaker 2:10:30 is fine."
  expect described(text, cast: "Narrator, Speaker 2") == [
    "1.1 Speaker 2//3 teas",
    "1.2 Narrator//At 10:30.",
    "1.3 Speaker 2//3 teas",
    "1.4 Speaker 2//10:30 is fine.",
  ]
  expect described(text) == [
    "1.1 no_voice",
    "1.2 Narrator//At 10:30.",
    "1.3 Narrator//Speaker 2:3 teas",
    "1.4 Narrator//Speaker 2:10:30 is fine.",
  ]
}

test "a row that can't be understood keeps its place" {
  rows = [
    "Hola", ": Hola", "Ana (slow: Hola", "Ana slow): Hola", "Ana (a) (b): Hola", "Ana: a |",
    "Ana: a | a",
  ]
  expect described(rows.join("\n")) == [
    "1.1 no_voice", "1.2 no_voice", "1.3 broken_note", "1.4 broken_note", "1.5 broken_note",
    "1.6 empty_word", "1.7 same_word",
  ]
}

const pieces: List<Text> = [
  "Ana", "é", "1", ":", "：", "(", ")", "|", "（", "）", "｜", " ", "\n", "\nAna: ", "#", "//",
]

test "no row of speech is dropped, and no label is used twice" (picks: List<u8>) {
  text = picks.map(pick => pieces[Int(pick) % pieces.size]).join("")
  lines = parse(text).lines
  expect Set.of(lines.map(line => line.label)).size == lines.size

  for index, whole_row in text.lines() {
    row = whole_row.trim()
    if row.is_empty() or row.starts_with("#") or row.starts_with("//") { continue }
    if row.ends_with(":") or row.ends_with("：") { continue }
    expect lines.any(line => line.row == index + 1)
  }
}

fn with_ordinary_marks(text: Str) -> Text {
  text.replace("：", ":").replace("（", "(").replace("）", ")").replace("｜", "|")
}

// Random pieces would seldom make a whole note.
const marked_pieces: List<Text> = pieces + ["\n美（", "\n美(", "）：", "):"]

test "any mix of full-width and ordinary marks reads as ordinary ones would" (picks: List<u8>) {
  // The numbers keep two words of a row from differing only in the width of a mark.
  text = List
    .filled_by(picks.size, i => {
      piece = pick(marked_pieces, picks[i])
      if piece is "|" | "｜" { "{piece}w{i}w" } else { piece }
    })
    .join("")
  expect described(text).map(line => with_ordinary_marks(line))
    == described(with_ordinary_marks(text))
}

test "a note's brackets can be of either width, and those in the words stay as they are" {
  note = "{each("(", "（")}tone：dry{each(")", "）")}"
  expect described("美{note}：好（吗）｜好(吗)|好")
    == ["1.1a 美/tone：dry/好（吗）", "1.1b 美/tone：dry/好(吗)", "1.1c 美/tone：dry/好"]
}

test "a long row's words are all paired, and all have their own labels" {
  parsed = parse("Ana: {List.filled_by(60, i => "w{i}").join(" | ")}")
  expect parsed.pairs.map(pair => "{pair.first.text}-{pair.second.text}")
    == List.filled_by(59, i => "w{i}-w{i + 1}")
  expect [0, 25, 26, 59].map(i => parsed.lines[i].label) == ["1.1a", "1.1z", "1.1aa", "1.1hhh"]
}

// These differ only in ways that a careless reader would tidy away, and so merge.
const voices: List<Text> = ["Ana", "ana", "Ana María", "Ana  María", "美"]
const notes: List<Text> = ["", "slow", "Slow", "slow, warm", "slow,warm", "warm, slow", "tone: dry"]

const spellings: List<Text> = [
  "sí", "si\u{301}", "Sí", "sí.", "¿sí?", "sí, no", "sí,  no", "l'eau", "l’eau", "sí (no)", "10:30",
  "n#1", "y//o", "好（吗）", "好(吗)", "好（吗)",
]

const spaces: List<Text> = ["", " ", "\t", "\u{a0}", "\u{3000} "]

type Form = with_voice | under_voice | after_remark | after_heading
data Written { form: Form, voice: u8, note: u8, first_word: u8, more_words: u8, space: u8 }

fn pick(choices: [Text], number: Int) -> Text { choices[number % choices.size] }

test "a script reads back just as it was written" (rows: List<Written>) {
  var text = "", expected = List<Phrase?>(), pairs = List<Pair>()
  for row in rows {
    (voice, note, space) = (pick(voices, row.voice), pick(notes, row.note), pick(spaces, row.space))
    words = List.filled_by(Int(row.more_words) % 6 + 1, i => pick(spellings, i + row.first_word))
    speaker = if note.is_empty() { voice } else { "{voice}{space}({space}{note}{space})" }
    speech = words.join("{space}|{space}")
    text.add(match row.form {
      :with_voice => "{space}{speaker}{space}:{space}{speech}{space}\r\n"
      :under_voice => "{speaker}:{space}\n{space}\n{space}{speech}\n"
      :after_remark => "// Luis: no | sí\n{speaker}：{speech}\n"
      :after_heading => "# Luis: no | sí\n{speaker}: {speech}\n"
    })

    phrases = words.map(word => Phrase { text: word, voice, note })
    for i, phrase in phrases {
      expected.push(phrase)
      if i > 0 { pairs.push(Pair { first: phrases[i - 1], second: phrase }) }
    }
  }

  expect parse(text).lines.map(line => line.phrase()) == expected
  expect parse(text).pairs == pairs
}

type RowKind = bare | own_voice | voice_alone | mistyped_voice | remark | heading

const mistyped_voices: List<Text> = ["Luis (slow:", "Luis slow):", "Luis (a) (b):", "(slow):", ":"]

test "a bare row is never read by anyone but the last voice that was named for it" (
  kinds: List<RowKind>,
) {
  var rows = List<Text>(), readers = List<Text?>(), named: Text? = none
  for i, kind in kinds {
    voice = "Voice {i}"
    rows.push(match kind {
      :bare => "Hola"
      :own_voice => "{voice}: Hola"
      :voice_alone => "{voice}:"
      :mistyped_voice => pick(mistyped_voices, i)
      :remark => "// {voice}:"
      :heading => "# {voice}:"
    })

    if kind == :voice_alone { named = voice }
    if kind is :mistyped_voice | :heading { named = none }
    readers.push(if kind == :own_voice { voice } else { named })
  }

  for line in parse(rows.join("\n")).lines {
    if line.phrase() is some(phrase) { expect readers[line.row - 1] == phrase.voice }
  }
}

test "a cast makes the rows of other voices unreadable, and changes no others" (
  rows: List<(RowKind, Bool)>,
) {
  var texts = List<Text>(), expected = List<(Size, Text)>(), has_voice = false
  for i, (kind, is_member) in rows {
    speaker = "{if is_member { "Ana" } else { "ana" }}{pick(["", " (slow)"], i)}"
    texts.push(match kind {
      :bare => "Hola"
      :own_voice => "{speaker}: Hola"
      :voice_alone => "{speaker}:"
      :mistyped_voice => "Ana (slow:"
      :remark => "// {speaker}:"
      :heading => "# {speaker}:"
    })

    next = rows[i + 1..].map(row => row.0).first_where(later => later != :remark)
    if kind is :voice_alone | :mistyped_voice | :heading {
      has_voice = kind == :voice_alone and is_member and next == :bare
    }

    outcome = match kind {
      :bare => if has_voice { "Ana" } else { "no_voice" }
      :own_voice | :voice_alone if not is_member => "not_in_cast"
      :own_voice => "Ana"
      :voice_alone if not has_voice => "no_words"
      :mistyped_voice => "broken_note"
      else => continue
    }

    expected.push((i + 1, outcome))
  }

  found = parse(texts.join("\n"), cast: Cast("Luis, Ana")).lines.map(line => match line.content {
    :spoken(phrase) => (line.row, phrase.voice)
    :unreadable(_, problem) => (line.row, "{problem.name}")
  })

  expect found == expected
}

const file_rows: List<Text> = ["", "// Draft", " # Food", "Ana: Pan.", "Luis:", "Sal."]

test "a file that's added reads as it would alone, and its lessons are numbered on" (
  picks: List<u8>,
) {
  rows = picks.map(number => pick(file_rows, number))
  added = with_heading(rows.join(each("\n", "\r")), "File")
  joined = parse(with_line_feeds("Mei:\nhǎo\n{added}")).lines[1..]
  alone = parse(rows.join("\n")).lines
  expect joined.map(line => (line.lesson.number, line.content))
    == alone.map(line => (line.lesson.number + 1, line.content))
}

const members: List<Text> = ["Ana", "学生1", "Speaker 2", "Speaker", "7", "R2-D2", "Mr. X"]
const word_pieces: List<Text> = ["3", "10:30", "个", "a", " ", ":", "：", "(", ")", "|", "Ana:"]

// A row that begins with a member's name and a colon.
data Named { member: u8, space: u8, is_full_width: Bool, words: List<u8>, is_under_voice: Bool }

test "a member's row goes to nobody else, and reads as it would with a space after its colon" (
  rows: List<Named>,
) {
  var tight = "", spaced = "", readers = List<Text>()
  for row in rows {
    if row.is_under_voice {
      tight.add("Narrator:\n")
      spaced.add("Narrator:\n")
      readers.push("Narrator")
    }

    name = pick(members, row.member)
    start = "{name}{pick(["", "", " "], row.space)}{if row.is_full_width { "：" } else { ":" }}"
    words = row.words.map(it => pick(word_pieces, it)).join("")
    tight.add("{start}{words}\n")
    spaced.add("{start} {words}\n")
    readers.push(name)
  }

  cast = "Narrator, {members.join(", ")}"
  expect described(tight, cast: cast) == described(spaced, cast: cast)
  for line in parse(tight, cast: Cast(cast)).lines {
    if line.phrase() is some(phrase) { expect phrase.voice == readers[line.row - 1] }
  }
}

test "a colon between digits is still a time's if no member's name is all that comes before it" {
  row = each("At 10:30.", "Speaker 3:3 teas", "Ask Speaker 2:30", "17:30", "Speaker 22:30")
  expect described("Ana:\n{row}", cast: members.join(",")) == ["1.1 Ana//{row}"]
}
