import ./cues { Cue }
import ./fixtures { by_ana, log_of }
import ./script { parse }

// Each line's take number, with "-" for one that's missing.
fn numbers(text: Str, log: TakeLog) -> Text {
  cut_list(parse(text), log)
    .map(cut => if cut.chosen is some(at) { "{at + 1}" } else { "-" })
    .join(" ")
}

test "duplicates share a take, and a line with no good take is missing" {
  expect numbers("Ana:\na\nb\nc\nd\na\nLuis: a", log_of("a, b!, c!, b")) == "1 4 - - 1 -"
}

test "an unreadable line is missing" { expect numbers("a\nAna: a", log_of("a")) == "- 1" }

test "a good word isn't used if its partner was fluffed" {
  expect numbers("Ana: a | b\nAna: a", log_of("a b!")) == "- - -"
  expect numbers("Ana: a | b\nAna: a", log_of("a b!, a b")) == "3 4 3"
}

test "words that were read apart are missing once they're marked as a pair" {
  expect numbers("Ana: a\nAna: b", log_of("a, b")) == "1 2"
  expect numbers("Ana: a | b", log_of("a, b")) == "- -"
}

test "a pair is rejected and chosen as a whole" {
  text = "Ana: a | b\nAna: c"
  pair = Cue { phrases: [by_ana("a"), by_ana("b")] }
  var log = log_of("a!, a b!, c, a b")
  expect numbers(text, log) == "5 6 4"

  log.choose(pair, 0)
  expect numbers(text, log) == "5 6 4"
  log.choose(pair, 1)
  expect numbers(text, log) == "2 3 4"
  log.reject(pair)
  expect numbers(text, log) == "- - 4"
}

test "the latest clean reading is chosen, when an edit to the script has left several" {
  log = log_of("a, a b, a b c, a b!")
  expect numbers("Ana: a | b", log) == "4 5"
  expect numbers("Ana: a\nAna: b", log) == "7 5"
}

test "a fluff costs no take outside its own set" {
  expect numbers("Ana:\na | b\nc | d\nb | e\nf", log_of("a b e, c d!, f")) == "1 2 - - 2 3 6"
}

test "takes are found at both ends of a long log" {
  expect numbers("Ana:\na | b\nc\nd", log_of("a b, {"c!, ".repeat(3000)}d")) == "1 2 - 3003"
}

test "a fluff on the last of four contrasting words costs all four" {
  text = "Ana: mā | má | mǎ | mà"
  expect numbers(text, log_of("mā má mǎ mà!, mà")) == "- - - -"
  expect numbers(text, log_of("mā má mǎ mà!, mā má mǎ mà")) == "5 6 7 8"
}
