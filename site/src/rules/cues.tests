import ./script

fn cue_texts(text: Str) -> List<Text> {
  parsed = script.parse(text)
  Cues(parsed.phrases(), parsed.pairs).all().map(cue => cue.phrases.map(it => it.text).join("|"))
}

test "a phrase that lessons share is one cue" {
  expect cue_texts("# A\nAna: Hola.\nAna: Sí.\n# B\nAna :  Hola.") == ["Hola.", "Sí."]
  expect cue_texts("").is_empty()
}

test "any difference in text, voice or note keeps two lines apart" {
  other = each(
    "Ana (warm): sí, no",
    "Ana (warm): Si, no",
    "Ana (warm): Sí, no.",
    "Ana (warm): Sí,  no",
    "Luis (warm): Sí, no",
    "ana (warm): Sí, no",
    "Ana: Sí, no",
    "Ana (Warm): Sí, no",
    "Ana (warm, slow): Sí, no",
  )
  expect cue_texts("Ana (warm): Sí, no\n{other}").size == 2
}

test "lines that differ in the width of their brackets don't merge" {
  expect cue_texts("美：好（吗）\n美：好(吗)") == ["好（吗）", "好(吗)"]
}

test "a word that's also read by itself stays with its pair" {
  expect cue_texts("Ana: perro\nAna: gato\nAna: pero | perro\nLuis: pero")
    == ["perro|pero", "gato", "pero"]
}

test "pairs that share a word become one cue" {
  expect cue_texts("Ana: a | b\nAna: c | d\nAna: e | f\nAna: d | a") == ["a|b|c|d", "e|f"]
}
