import ./fixtures { groups_of, log_of }

fn queue_after(passes: Str, gap: Int) -> Text {
  cues = groups_of("Ana:\na\nb | B\nc\nd\ne")[0].cues
  next_pass = passes.split(',').list().size
  waiting(cues, log_of(passes), next_pass, gap).map(cue => cue.first().text).join(" ")
}

test "a retake comes after the gap, and moves up as other cues are read" {
  expect queue_after("a!", 2) == "b c a d e"
  expect queue_after("a!, b B", 2) == "c a d e"
  expect queue_after("a!, b B, c", 2) == "a d e"
  expect queue_after("a!, b B, c, a", 2) == "d e"
}

test "each of several retakes keeps its own gap" {
  expect queue_after("a!, b B!", 2) == "c a b d e"
  expect queue_after("a!, b B!", 9) == "c d e a b"
}

test "with no gap, the latest fluff comes even before those that are overdue" {
  expect queue_after("c!, a!, e!", 0) == "e c a b d"
}
