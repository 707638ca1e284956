// Estimates syllables from spelling, without knowing the language. It paces the voice's rests, so
// it only has to be about right: a silent "e" counts, and two vowels in a row count once.
import unicode

const vowels = "aeiouæøœıəɛɔαεηιουω"
const cyrillic_vowels = "аеёиоуыэюяіїє"
const small_kana = "ぁぃぅぇぉゃゅょっァィゥェォャュョッ"

// A `beat` is a syllable by itself. A `half_beat` is a letter of a script such as Arabic or Thai,
// whose vowels aren't easily counted.
type Sound = vowel | beat | half_beat | other

pub fn count(text: Str) -> Int {
  claim result >= 1

  max(1, unicode.nfc(text).words().list().sum(count_in_word))
}

fn count_in_word(word: Str) -> Int {
  var halves = 0, previous = Sound.other
  for c in word.chars {
    sound = sound_of(unicode.lower_char(c), previous)
    halves += match sound {
      :vowel => if previous == :vowel { 0 } else { 2 }
      :beat => 2
      :half_beat => 1
      :other => 0
    }

    previous = sound
  }

  halves.ceil_div(2)
}

fn sound_of(c: Char, previous: Sound) -> Sound {
  if unicode.is_digit(c) { return :beat }
  if not unicode.is_letter(c) { return :other }

  match unicode.script(c) {
    :latin | :greek => if is_vowel(c, previous) { :vowel } else { :other }
    :cyrillic => if cyrillic_vowels.contains("{c}") { :beat } else { :other }
    :han | :hangul | :hiragana | :katakana => if small_kana.contains("{c}") {
      :other
    } else {
      :beat
    }
    else => :half_beat
  }
}

// A "y" that follows a vowel ends its syllable, as in "playa".
fn is_vowel(c: Char, previous: Sound) -> Bool {
  unicode.nfd("{c}").chars
    .any(part => vowels.contains("{part}") or (part == 'y' and previous != :vowel))
}

test "alphabets are counted by their runs of vowels" {
  texts = [
    "Hola.",
    "¿Cómo estás?",
    "la playa y el mar",
    "Schönes Wetter",
    "nǐ hǎo",
    "καλημέρα",
    "cafe\u{301}",
  ]
  expect texts.map(text => count(text)) == [2, 4, 6, 4, 2, 4, 2]
}

test "other scripts are counted in their own ways" {
  texts = ["Россия", "你好吗？", "きょうは", "안녕하세요", "مرحبا", "42", "…"]
  expect texts.map(text => count(text)) == [3, 3, 3, 5, 3, 2, 1]
}
