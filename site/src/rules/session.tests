import ./cut_list { cut_list }
import ./fixtures { groups_of }
import ./script

type Booth { plan: Plan, session: Session = Session(), now: Int = 50_000 }

// A booth that's showing its first prompt, a second after the beep.
fn Booth.new(text: Str, settings: Settings = Settings {}) -> Booth {
  var booth = Booth { plan: Plan { order: groups_of(text), settings } }
  _ = booth.press([:start, :go])
  booth
}

// Takes a step each second, and returns what shows after each.
fn Booth.press(edit self, steps: [Step]) -> ignorable Text {
  var shown = List<Text>()
  for step in steps {
    @now += 1000
    @session.apply(step, @plan, @now)
    shown.push(match @session.phase {
      :reading(prompt) => prompt.phrase().text
      :resting(_, _) => "(rest)"
      :standby => "(standby)"
      :stopped => "(stopped)"
    })
  }

  shown.join(" ")
}

fn Booth.takes(self) -> List<Text> {
  @session.log.takes.map(
    it => "{it.phrase.text} {it.verdict.name} {it.recording}:{it.start}-{it.end}"
  )
}

test "a take runs from its prompt to its key, counted from its own recording's beep" {
  var booth = Booth("Ana:\na\nb\nc")
  booth.press([:keep, :pause, :go, :fluff, :stop, :start, :go, :keep])
  expect booth.takes() == ["a kept 1:1000-2000", "b fluffed 1:4000-5000", "c kept 2:1000-2000"]
}

test "takes don't overlap when the clock is set back" {
  var booth = Booth("Ana:\na\nb")
  booth.press([:keep, :pause])
  booth.now -= 4000
  booth.press([:go, :keep, :keep, :keep])
  expect booth.takes() == ["a kept 1:1000-2000", "b kept 1:2000-3000"]
}

test "a fluff on a pair's second word brings back both, after the gap" {
  var booth = Booth("Ana:\na | b\nc\nd\ne")
  expect booth.press([:keep, :fluff, :keep, :keep, :keep, :keep, :keep]) == "b c d a b e (standby)"
}

test "every fluff comes back after just its gap, unless nothing new is left to fill it" (
  fluffs: List<Bool>,
  any_gap: u8,
) {
  gap = any_gap % 5
  var booth =
    Booth("Ana:\na\nb\nc\nd\ne\nf\ng\nh", settings: Settings { rest_seconds: 0, retake_gap: gap })
  var due = Map<Text, Int>(), seen = Set<Text>()
  for turn, is_fluff in fluffs {
    :reading(prompt) = copy booth.session.phase else break
    text = prompt.phrase().text
    if due.swap_remove(text) is some(expected) { expect turn == expected or seen.size == 8 }
    expect due.all((_, expected) => expected > turn)

    seen.add(text)
    if is_fluff { due[text] = turn + Int(gap) + 1 }
    booth.press([if is_fluff { :fluff } else { :keep }])
  }

  expect booth.session.phase is :reading(_) or (due.is_empty() and seen.size == 8)
}

test "a pair that's interrupted starts again" {
  var booth = Booth("Ana:\na | b\nc")
  expect booth.press([:keep, :pause, :go, :keep, :stop, :start, :go])
    == "b (standby) a b (stopped) (standby) a"
}

test "the last take can be taken back, but only once" {
  var booth = Booth("Ana:\na\nb\nc | d\ne")
  expect booth.press([:keep, :keep, :redo_last, :redo_last]) == "b c c c"
  expect booth.press([:keep, :redo_last, :keep, :keep, :keep, :keep]) == "d e b c d (standby)"
}

test "taking back a pair's first word drops its second, even if the script has just changed" {
  var booth = Booth("Ana:\na | b\nd")
  booth.press([:keep])
  booth.plan.order = groups_of("Ana:\na | b | c\nd")
  expect booth.press([:redo_last, :keep, :keep, :keep]) == "d a b c"
}

test "a double press doesn't pass a phrase that nobody read" {
  var booth = Booth("Ana:\na\nb\nc")
  booth.press([:keep])
  booth.session.apply(each(Step.keep, Step.fluff), booth.plan, booth.now + 299)
  expect booth.takes().size == 1

  // A short word that's read briskly does count.
  booth.session.apply(:keep, booth.plan, booth.now + 300)
  expect booth.takes().size == 2
}

test "a prompt is left up for five minutes, however long the recording has run" {
  var booth = Booth("Ana:\na\nb")
  booth.now += 200_000
  booth.press([:keep])
  expect not booth.session.is_abandoned(booth.now + 299_999)
  expect booth.session.is_abandoned(booth.now + 300_000)
}

test "fluffs tire the voice too, and the rest waits for the end of a pair" {
  var booth = Booth("Ana:\nhola\npero | perro\nsí", settings: Settings {
    syllables_between_rests: 3,
    rest_seconds: 3,
  })

  expect booth.press([:fluff, :keep, :keep, :go, :go, :go]) == "pero perro (rest) (rest) (rest) sí"
  expect booth.press([:fluff, :fluff, :cut_rest_short, :go]) == "hola (rest) (standby) sí"
}

test "a rest is no longer for the clock having been set back before the beep" {
  settings = Settings { syllables_between_rests: 2, rest_seconds: 3 }
  var booth = Booth("Ana:\nhola\nsí", settings: settings)
  expect booth.press([:keep, :stop]) == "(rest) (stopped)"
  booth.now -= 3_600_000
  expect booth.press([:start, :go, :go, :go]) == "(standby) (rest) (rest) sí"
}

test "a short break doesn't put off a rest" {
  var booth = Booth("Ana:\nhola\npero\ncasa\nsí", settings: Settings { syllables_between_rests: 4 })
  booth.press([:keep])
  breaks: List<List<Step>> = [[:pause, :go], [:stop, :start, :go], [:skip], [:redo_last]]
  booth.press(breaks[each(0..4)])
  expect booth.press([:keep]) == "(rest)"
}

test "the booth waits between groups, and finishes a voice that was picked out of turn" {
  var booth = Booth("Ana: a\nLuis: b\nLuis (slow): c")
  booth.session.turn_to(Part { voice: "Luis", speed: :slow })
  expect booth.press([:go, :keep, :go, :keep, :go]) == "c (standby) b (standby) a"
}

test "a skipped cue comes back in the next recording" {
  var booth = Booth("Ana:\na\nb")
  expect booth.press([:skip, :keep, :go]) == "b (standby) (standby)"
  expect booth.press([:stop, :start, :go]) == "(stopped) (standby) a"
}

type Word = a | b | c | d | e
data Row { word: Word, contrast: Word?, is_luis: Bool, is_slow: Bool }

fn Row.text(self) -> Text {
  speaker = "{if @is_luis { "Luis" } else { "Ana" }} ({if @is_slow { "slow" } else { "" }})"
  match @contrast {
    some(other) if other != @word => "{speaker}: {@word.name} | {other.name}"
    else => "{speaker}: {@word.name}"
  }
}

test "whatever has happened, reading on records each missing phrase just once" (
  rows: List<Row>,
  steps: List<Step>,
  rows_at_first: u8,
) {
  texts = rows.map(row => row.text())
  settings = Settings { syllables_between_rests: 4, rest_seconds: 2 }
  var booth = Booth(texts[..Int(rows_at_first) % (texts.size + 1)].join("\n"), settings: settings)
  booth.press(steps)
  booth.press([:stop, :start])

  booth.plan.order = groups_of(texts.join("\n"))
  parsed = script.parse(texts.join("\n"))
  missing = cut_list(parsed, booth.session.log).filter(cut => cut.chosen is none)
  expected = booth.takes().size + Set.of(missing.filter_map(cut => cut.line.phrase())).size

  for _ in 0..60 { booth.press([:go, :keep]) }
  expect cut_list(parsed, booth.session.log).all(cut => cut.chosen is not none)
  expect booth.takes().size == expected
  expect json.try_decode<Session>(json.encode(booth.session)) == booth.session
}

// A key, and the tenths of a second before it.
data Press { step: Step, tenths: u8 }

// Counts back through the log as far as a long silence. Each take in it is one syllable.
fn spoken_by(voice: Str, session: Session, first_take: Size, now: Int, rest_ms: Int) -> Int {
  var spoken = 0, next_sound = now
  for it in reverse session.log.takes[first_take..] {
    if it.phrase.voice != voice { continue }
    beep = session.recordings[it.recording - 1].started_at
    if next_sound - (beep + it.end) >= rest_ms { break }
    spoken += 1
    next_sound = beep + it.start
  }

  spoken
}

test "each voice's count is what the log says that it has spoken since it rested" (
  presses: List<Press>,
) {
  settings = Settings { syllables_between_rests: 3, rest_seconds: 5 }
  var booth = Booth("Ana:\na | b\nc\nd\ne\nf\nLuis:\na\nb | c | d\ne\nf", settings: settings)
  var rested_at_take = Map<Text, Size>()
  for press in presses {
    booth.now += Int(press.tenths) * 100
    if press.step == :cut_rest_short and booth.session.phase is :resting(voice, _) {
      rested_at_take[voice] = booth.session.log.takes.size
    }

    booth.session.apply(press.step, booth.plan, booth.now)

    // Random keys alone would seldom read enough to need a rest.
    booth.press([:start, :go, :keep])
    for voice in ["Ana", "Luis"] {
      expect booth.session.strain.syllables(voice, booth.now, settings)
        == spoken_by(voice, booth.session, rested_at_take.get(voice) else 0, booth.now, 5000)
    }
  }
}

data SavedTake { recording: Int, start: Int, end: Int }

fn can_be_read(saved: [SavedTake]) -> Bool {
  entries = List.filled_by(
    saved.size,
    pass => json.fill(
      `{"phrase":{"text":"a","voice":"Ana"},"pass":?,"recording":?,"start":?,"end":?,"verdict":"kept"}`,
      pass,
      saved[pass].recording,
      saved[pass].start,
      saved[pass].end,
    ),
  )

  files = `"recordings":[{"started_at":0},{"started_at":9000}]`
  json.try_decode<Session>(`{` + files + `,"log":{"takes":[` + entries.join(",") + `]}}`)
    is not none
}

test "a saved session can't go back to an earlier recording" {
  saved = [1, 2, 1].map(recording => SavedTake { recording, start: 1000, end: 2000 })
  expect can_be_read(saved[..2]) and not can_be_read(saved)
}
