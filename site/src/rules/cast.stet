// The voices that a script may name. Without them, nothing tells "Ana:" from "Listen and repeat:".
import unicode

pub data Cast { names: List<Text> = [] }

pub fn Cast.new(typed: Str) -> Cast {
  names = unicode.split_where(typed, c => c is ',' | '，').map(name => copy unicode.trim(name))
  Cast { names: names.filter(name => not name.is_empty()) }
}

pub fn Cast.allows(self, voice: Str) -> Bool { @names.is_empty() or @names.has(voice) }

test "names are separated by either comma, and empty ones don't count" {
  expect Cast(" Ana María ，\u{3000}美,, luis,").names == ["Ana María", "美", "luis"]
  expect Cast(each("", " ", " , ，")).allows("anyone")
}

test "a name has to match exactly" {
  expect not Cast("Ana María, Luis").allows(each("Ana", "luis", "Ana  María", "Ana Maria", ""))
}
