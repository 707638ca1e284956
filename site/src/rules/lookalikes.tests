import ./script { parse }

fn rows_alike(text: Str) -> List<Text> {
  parsed = parse(text)
  find(parsed, Cues(parsed.phrases(), parsed.pairs)).map(it => "{it.earlier.row}~{it.later.row}")
}

test "slips of case, accent and punctuation are pointed out once each" {
  expect rows_alike("Ana: Sí.\nAna: Sí.\nAna: si\nANA: Sí.\nAna: si\nAna: Si\u{301}.")
    == ["1~3", "1~4", "1~6"]
}

test "differences that are meant aren't pointed out" {
  expect rows_alike("Ana: Sí.\nLuis: Sí.\nAna (slow): Sí.\nAna: papa | papá").is_empty()
}
