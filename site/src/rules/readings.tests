import ./fixtures { by_ana, log_of }

test "a good take isn't called a fluff because of a word that it's no longer paired with" {
  readings = readings_of(Cue { phrases: [by_ana("a")] }, log_of("a b!, a b"))
  expect readings.map(it => it.outcome) == [:set_aside, :chosen]
}
