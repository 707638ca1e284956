// Reads the scripts that a producer pastes.
//
//     # Greetings                 begins a lesson
//     Ana (slow, warm): Hola.     a voice, its delivery note and what it says
//     Ana: pero | perro           a contrasting pair
//     Luis (slow):                the voice and note for the bare rows below, up to the next lesson
//     // Check this with Ana.     a remark, which nobody reads aloud
//
// Any colon, bracket or bar may be full-width.
import unicode
import ./cast { Cast }
import ./phrase { Phrase }

pub table Problem | advice: Str {
  no_voice        | "Say who reads this, as in “Ana: …”."
  not_in_cast     | "Add this name to the cast, or put the real voice in front, as in “Ana: …”."
  broken_note     | "Put one note in brackets before the colon, as in “Ana (slow): …”."
  no_words        | "Put the words after the colon, or on the rows below."
  empty_word      | "Put a word on each side of the “|”."
  same_word       | "A word can’t contrast with itself."
}

// A row that can't be understood is still a line of its lesson, so the cut list shows it as
// missing.
pub type Content = spoken(Phrase) | unreadable(text: Text, problem: Problem)

pub data Lesson { number: Int, title: Text }

// `row` counts the script's rows from 1. `label` is like "2.7" for the seventh line of the second
// lesson. Each word of a pair is a line of its own, as in "2.7a" and "2.7b".
pub data Line { row: Size, lesson: Lesson, key label: Text, content: Content }

pub data Pair { first: Phrase, second: Phrase }

pub data Script { lines: List<Line> = [], pairs: List<Pair> = [] }

pub data Speaker { voice: Text, note: Text = "" }

pub fn Line.phrase(self) -> Phrase? {
  if @content is :spoken(phrase) { phrase } else { none }
}

// Every spoken line's phrase, with the repeats left in.
pub fn Script.phrases(self) -> List<Phrase> { @lines.filter_map(line => line.phrase()) }

// The labels of the lines that each phrase serves.
pub fn Script.labels(self) -> Map<Phrase, List<Text>> {
  var labels = Map<Phrase, List<Text>>()
  for line in @lines {
    if line.phrase() is some(phrase) { labels.get_or_insert(phrase, []).push(line.label) }
  }

  labels
}

// How many lesson lines each voice has, in the order that they first speak.
pub fn Script.voices(self) -> Map<Text, Int> {
  var counts = Map<Text, Int>()
  for phrase in @phrases() { counts.get_or_insert(phrase.voice, 0) += 1 }
  counts
}

// The rows are in order, each word of a row is paired with the next, and nothing else is paired.
spec fn is_paired_by_row(lines: [Line], pairs: [Pair]) -> Bool {
  (every i in 1..lines.size {
    if lines[i - 1].row == lines[i].row {
      pair_at(lines, i) is some(pair) and pairs.has(pair)
    } else {
      lines[i - 1].row < lines[i].row
    }
  })
    and every pair in pairs {
      any i in 1..lines.size {
        lines[i - 1].row == lines[i].row and pair_at(lines, i) == pair
      }
    }
}

spec fn pair_at(lines: [Line], i: Int) -> Pair? {
  :spoken(first) = (try lines.get(i - 1)).content else return none
  :spoken(second) = (try lines.get(i)).content else return none
  Pair { first, second }
}

// Only blank rows, remarks and headings are passed over.
spec fn is_listed(lines: [Line], row: Int, text: Str, cast: Cast) -> Bool {
  text.is_empty()
    or text.starts_with("//")
    or text.starts_with("#")
    or has_words(lines, row, text, cast)
}

// Each of the row's words is a line, or else the row is listed as unreadable. Only a row that just
// names a member of the cast needs neither.
spec fn has_words(lines: [Line], row: Int, text: Str, cast: Cast) -> Bool {
  (speaker, words) = cut_at_colon(text, cast) else ("", text)
  if words.is_empty() and cast.allows(unicode.trim(with_ordinary_brackets(speaker).cut('(').0)) {
    return true
  }

  if any line in lines { line.row == row and line.content is :unreadable(_, _) } { return true }
  every word in words.replace("｜", "|").split('|') {
    any line in lines {
      line.row == row and line.content is :spoken(phrase) and phrase.text == unicode.trim(word)
    }
  }
}

// Some files and word processors end a row with one of these, where `parse` looks for a line feed.
const other_line_ends: List<Text> = [
  "\r\n",
  "\r",
  "\u{b}",
  "\u{c}",
  "\u{85}",
  "\u{2028}",
  "\u{2029}",
]

pub fn with_line_feeds(text: Str) -> Text {
  var plain: Text = text
  for end in other_line_ends { plain = plain.replace(end, "\n") }
  plain
}

// A file with no heading of its own is named as a lesson, so that it doesn't run on from the last.
pub fn with_heading(file: Str, title: Str) -> Text {
  lessons = with_line_feeds(unicode.trim(file))
  first = lessons.lines().map(row => unicode.trim(row)).first_where(row => not is_silent(row))
  if first is some(row) and row.starts_with("#") { lessons } else { "# {title}\n{lessons}" }
}

pub fn parse(text: Str, cast: Cast = Cast {}) -> Script {
  claim is_paired_by_row(result.lines, result.pairs)
  claim every i, row in text.lines() { is_listed(result.lines, i + 1, unicode.trim(row), cast) }

  // With a cast, nobody outside it is given a line.
  claim cast.names.is_empty() or every line in result.lines {
    if line.content is :spoken(phrase) { cast.names.has(phrase.voice) }
  }

  rows = text.lines().map(row => unicode.trim(row))
  var reader = Reader {}
  for i, row in rows {
    invariant reader.row == i and reader.is_before_row(i + 1) and reader.keeps_to(cast)

    reader.read_row(row, rows[i + 1..], cast)
  }

  reader.script
}

type Reader {
  script: Script = Script {},
  row: Size = 0,
  lesson: Lesson = Lesson { number: 0, title: "" },
  lines_in_lesson: Int = 0,
  usual_speaker: Speaker? = none,
}

// All that's been read is paired, and comes from above this row.
spec fn Reader.is_before_row(self, row: Int) -> Bool {
  is_paired_by_row(@script.lines, @script.pairs) and every line in @script.lines { line.row < row }
}

spec fn Reader.keeps_to(self, cast: Cast) -> Bool {
  (if @usual_speaker is some(speaker) { cast.allows(speaker.voice) })
    and every line in @script.lines {
      if line.content is :spoken(phrase) { cast.allows(phrase.voice) }
    }
}

fn Reader.read_row(edit self, text: Str, later_rows: [Str], cast: Cast) {
  proved require @is_before_row(@row + 1)
  claim @row == old @row + 1 and @is_before_row(@row + 1)
  claim is_listed(@script.lines, @row, text, cast)
  claim (old @script.lines).is_prefix_of(@script.lines)
  claim if old @keeps_to(cast) { @keeps_to(cast) }

  @row += 1
  if is_silent(text) { return }
  if text.starts_with("#") {
    @usual_speaker = none
    return @begin_lesson(title_of(text))
  }

  // A new voice ends the last one's turn, even if its row turns out to be unreadable.
  if cut_at_colon(text, cast) is some((_, "")) { @usual_speaker = none }
  @read_speech(text, later_rows, cast) catch problem { @add_lines([:unreadable(text, problem)]) }
}

fn is_silent(row: Str) -> Bool { row.is_empty() or row.starts_with("//") }

fn begins_with_bare_row(rows: [Str], cast: Cast) -> Bool {
  next = rows.first_where(row => not is_silent(row)) else return false
  not next.starts_with("#") and cut_at_colon(next, cast) is none
}

fn title_of(heading: Str) -> Str {
  (_, title) = unicode.split_prefix_where(heading, c => c == '#')
  unicode.trim(title)
}

fn Reader.begin_lesson(edit self, title: Str) {
  number = @lesson.number + 1
  @lesson = Lesson { number, title: if title.is_empty() { "Lesson {number}" } else { title } }
  @lines_in_lesson = 0
}

fn Reader.read_speech(edit self, text: Str, later_rows: [Str], cast: Cast) {
  proved require @is_before_row(@row)
  claim @row == old @row and @is_before_row(@row + 1)
  claim if fails { identical(self, old self) } else { has_words(@script.lines, @row, text, cast) }
  claim (old @script.lines).is_prefix_of(@script.lines)
  claim if old @keeps_to(cast) { @keeps_to(cast) }

  (before, words) = cut_at_colon(text, cast) else {
    speaker = @usual_speaker else fail Problem.no_voice
    return @add_phrases(read_phrases(text, speaker))
  }

  speaker = read_speaker(before, cast)
  if not words.is_empty() { return @add_phrases(read_phrases(words, speaker)) }
  if not begins_with_bare_row(later_rows, cast) { fail Problem.no_words }
  @usual_speaker = speaker
}

fn Reader.add_phrases(edit self, phrases: [Phrase]) {
  proved require @is_before_row(@row)
  claim @row == old @row and @is_before_row(@row + 1)
  claim every phrase in phrases {
    any line in @script.lines { line.row == @row and line.content == :spoken(phrase) }
  }

  claim every cast: Cast {
    if old @keeps_to(cast) and phrases.all(it => cast.allows(it.voice)) { @keeps_to(cast) }
  }

  spec size = @script.lines.size
  @add_lines(phrases.map(phrase => Content.spoken(phrase)))
  prove every i, phrase in phrases {
    @script.lines[size + i].row == @row and @script.lines[size + i].content == :spoken(phrase)
  }

  for i in 1..phrases.size {
    @script.pairs.push(Pair { first: phrases[i - 1], second: phrases[i] })
  }
}

fn Reader.add_lines(edit self, contents: [Content]) {
  spec size = old @script.lines.size
  claim @row == old @row and @script.pairs == old @script.pairs
  claim @usual_speaker == old @usual_speaker
  claim @script.lines.size == size + contents.size
  claim every i, line in old @script.lines { @script.lines[i] == line }
  claim every i in size..@script.lines.size {
    @script.lines[i].row == @row and @script.lines[i].content == contents[i - size]
  }

  if @lesson.number == 0 { @begin_lesson("") }
  @lines_in_lesson += 1
  for i, content in contents {
    suffix = if contents.size > 1 { letters(i) } else { "" }
    label = "{@lesson.number}.{@lines_in_lesson}{suffix}"
    @script.lines.push(Line { row: @row, lesson: @lesson, label, content })
  }
}

// Counts a, b, … z, and then aa, bb and so on.
fn letters(index: Size) -> Text { "{Char('a' + u8(index % 26))}".repeat(index / 26 + 1) }

// Cuts a row at the colon after its speaker, which isn't one in a note or in a time such as 10:30.
// One that follows a member's name is always the speaker's.
fn cut_at_colon(text: Str, cast: Cast) -> (Str, Str)? {
  for (at, c) in unicode.char_indices(text) {
    if c is not (':' | '：') { continue }
    (before, after) = (text[..at], text[at + "{c}".size..])
    speaker = with_ordinary_brackets(before)
    is_in_note =
      speaker.has('(') and not speaker.has(')') and with_ordinary_brackets(after).has(')')
    is_in_time = before.bytes.last() is some('0'..='9') and after.bytes.first() is some('0'..='9')
    if cast.names.has(unicode.trim(before)) or not (is_in_note or is_in_time) {
      return (unicode.trim(before), unicode.trim(after))
    }
  }

  none
}

// This is only for finding a note, since the spoken words keep the brackets that were typed.
fn with_ordinary_brackets(text: Str) -> Text { text.replace("（", "(").replace("）", ")") }

pub fn read_speaker(text: Str, cast: Cast) -> Speaker {
  plain = with_ordinary_brackets(text)
  (name, rest) = plain.cut('(')
  voice = unicode.trim(name)
  if voice.is_empty() { fail Problem.no_voice }
  if voice.has(')') { fail Problem.broken_note }
  if not cast.allows(voice) { fail Problem.not_in_cast }

  bracketed = rest else return Speaker { voice }
  note = bracketed.strip_suffix(")") else fail Problem.broken_note
  if note.has('(') or note.has(')') { fail Problem.broken_note }
  Speaker { voice, note: unicode.trim(note) }
}

fn read_phrases(words: Str, speaker: Speaker) -> List<Phrase> {
  // Every word is there just as it was written, apart from the white space around it.
  claim if succeeds {
    every word in words.replace("｜", "|").split('|') {
      any phrase in result { phrase.text == unicode.trim(word) }
    }
  }

  claim if succeeds {
    every phrase in result { phrase.voice == speaker.voice }
  }

  var phrases = List<Phrase>()
  for word in words.replace("｜", "|").split('|') {
    phrase = Phrase { text: unicode.trim(word), voice: speaker.voice, note: speaker.note }
    if phrase.text.is_empty() { fail Problem.empty_word }
    if phrases.has(phrase) { fail Problem.same_word }
    phrases.push(phrase)
  }

  phrases
}
