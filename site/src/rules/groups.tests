import ./fixtures { groups_of }

test "each voice finishes all of its speeds before the next begins" {
  text =
    "Luis (slow): a\nAna (fast): b\nLuis: c\nAna (warm): d\nLuis (sad, slow): e\nAna: f\nLuis: c"
  order = groups_of(text).map(group => {
    "{group.part.title()}: {group.cues.map(cue => cue.first().text).join(" ")}"
  })

  expect order == ["Luis · Natural: c", "Luis · Slow: a e", "Ana · Natural: d f", "Ana · Fast: b"]
}
