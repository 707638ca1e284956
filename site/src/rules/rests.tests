import ./fixtures { by_ana, groups_of }

const every_four = Settings { syllables_between_rests: 4, rest_seconds: 10 }

test "a voice rests once it reaches the limit, until it has been silent for long enough" {
  var strain = Strain()
  strain.add(by_ana("hola"), 0, 1000, every_four)
  expect strain.rest_ends("Ana", 1000, every_four) is none

  // A long take isn't a silence.
  strain.add(by_ana("hola"), 1000, 30_000, every_four)
  expect strain.rest_ends("Ana", 39_999, every_four) == 40_000
  expect strain.rest_ends("Luis", 30_000, every_four) is none
  expect strain.syllables("Ana", 40_000, every_four) == 0
}

test "the forecast follows a voice across its speeds, and doesn't split a pair" {
  order = groups_of(
    "Ana: mañana\nAna: pero | perro\nAna: hola\nAna (slow):\nuno\ndos\nLuis: camino\nLuis: sí"
  )
  expect forecast(order, every_four).map(phrase => phrase.text) == ["hola", "dos"]
  expect forecast(order, Settings { ..every_four, rest_seconds: 0 }).is_empty()
}
