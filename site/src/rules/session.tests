import ./cut_list { cut_list }
import ./fixtures { groups_of }
import ./report
import ./script

type Booth { plan: Plan, session: Session = Session(), now: Int = 50_000 }

// A booth that's showing its first prompt, a second after the beep.
fn Booth.new(text: Str, settings: Settings = Settings {}) -> Booth {
  var booth = Booth { plan: Plan { order: groups_of(text), settings } }
  _ = booth.press([:start, :go])
  booth
}

// Takes a step each second, and returns what shows after each.
fn Booth.press(edit self, steps: [Step]) -> ignorable Text {
  var shown = List<Text>()
  for step in steps {
    @now += 1000
    @session.apply(step, @plan, @now)
    shown.push(match @session.phase {
      :reading(prompt) => prompt.phrase().text
      :resting(_, _) => "(rest)"
      :standby => "(standby)"
      :stopped => "(stopped)"
    })
  }

  shown.join(" ")
}

fn Booth.takes(self) -> List<Text> {
  @session.log.takes.map(
    it => "{it.phrase.text} {it.verdict.name} {it.recording}:{it.start}-{it.end}"
  )
}

test "a take runs from its prompt to its key, counted from its own recording's beep" {
  var booth = Booth("Ana:\na\nb\nc")
  booth.press([:keep, :pause, :go, :fluff, :stop, :start, :go, :keep])
  expect booth.takes() == ["a kept 1:1000-2000", "b fluffed 1:4000-5000", "c kept 2:1000-2000"]
}

test "takes don't overlap when the clock is set back" {
  var booth = Booth("Ana:\na\nb\nc")
  booth.press([:keep])
  booth.now -= 3000
  booth.press([:skip, :keep, :keep, :keep])
  expect booth.takes() == ["a kept 1:1000-2000", "c kept 1:2000-3000"]
}

test "Start reading is ignored if it was pressed before the beep or the last take's key" {
  var booth = Booth("Ana: a\nLuis: b")
  booth.press([:keep])
  if each(true, false) { booth.press([:stop, :start]) }
  booth.now -= 2000
  expect booth.press([:go, :go, :go]) == "(standby) (standby) b"
}

test "a fluff on a pair's second word brings back both, after the gap" {
  var booth = Booth("Ana:\na | b\nc\nd\ne")
  expect booth.press([:keep, :fluff, :keep, :keep, :keep, :keep, :keep]) == "b c d a b e (standby)"
}

test "every fluff comes back after just its gap, unless nothing new is left to fill it" (
  fluffs: List<Bool>,
  any_gap: u8,
) {
  gap = any_gap % 5
  var booth =
    Booth("Ana:\na\nb\nc\nd\ne\nf\ng\nh", settings: Settings { rest_seconds: 0, retake_gap: gap })
  var due = Map<Text, Int>(), seen = Set<Text>()
  for turn, is_fluff in fluffs {
    :reading(prompt) = copy booth.session.phase else break
    text = prompt.phrase().text
    if due.swap_remove(text) is some(expected) { expect turn == expected or seen.size == 8 }
    expect due.all((_, expected) => expected > turn)

    seen.add(text)
    if is_fluff { due[text] = turn + Int(gap) + 1 }
    booth.press([if is_fluff { :fluff } else { :keep }])
  }

  expect booth.session.phase is :reading(_) or (due.is_empty() and seen.size == 8)
}

test "a pair that's interrupted starts again" {
  var booth = Booth("Ana:\na | b\nc")
  expect booth.press([:keep, :pause, :go, :keep, :stop, :start, :go])
    == "b (standby) a b (stopped) (standby) a"
}

test "the last take can be taken back, but only once" {
  var booth = Booth("Ana:\na\nb\nc | d\ne")
  expect booth.press([:keep, :keep, :redo_last, :redo_last]) == "b c c c"
  expect booth.press([:keep, :redo_last, :keep, :keep, :keep, :keep]) == "d e b c d (standby)"
}

test "taking back a pair's first word drops its second, even if the script has just changed" {
  var booth = Booth("Ana:\na | b\nd")
  booth.press([:keep])
  booth.plan.order = groups_of("Ana:\na | b | c\nd")
  expect booth.press([:redo_last, :keep, :keep, :keep]) == "d a b c"
}

test "a double press doesn't pass a phrase that nobody read" {
  var booth = Booth("Ana:\na\nb\nc")
  booth.press([:keep])
  booth.session.apply(each(Step.keep, Step.fluff), booth.plan, booth.now + 299)
  expect booth.takes().size == 1

  // A short word that's read briskly does count.
  booth.session.apply(:keep, booth.plan, booth.now + 300)
  expect booth.takes().size == 2
}

test "a prompt is left up for five minutes, however long the recording has run" {
  var booth = Booth("Ana:\na\nb")
  booth.now += 200_000
  booth.press([:keep])
  expect not booth.session.is_abandoned(booth.now + 299_999)
  expect booth.session.is_abandoned(booth.now + 300_000)
}

test "fluffs tire the voice too, and the rest waits for the end of a pair" {
  var booth = Booth("Ana:\nhola\npero | perro\nsí", settings: Settings {
    syllables_between_rests: 3,
    rest_seconds: 3,
  })

  expect booth.press([:fluff, :keep, :keep, :go, :go, :go]) == "pero perro (rest) (rest) (rest) sí"
  expect booth.press([:fluff, :fluff, :cut_rest_short, :go]) == "hola (rest) (standby) sí"
}

test "a rest is no longer for the clock having been set back before the beep" {
  settings = Settings { syllables_between_rests: 2, rest_seconds: 3 }
  var booth = Booth("Ana:\nhola\nsí", settings: settings)
  expect booth.press([:keep, :stop]) == "(rest) (stopped)"
  booth.now -= 3_600_000
  expect booth.press([:start, :go, :go, :go]) == "(standby) (rest) (rest) sí"
}

test "a short break doesn't put off a rest" {
  var booth = Booth("Ana:\nhola\npero\ncasa\nsí", settings: Settings { syllables_between_rests: 4 })
  booth.press([:keep])
  breaks: List<List<Step>> = [[:pause, :go], [:stop, :start, :go], [:skip], [:redo_last]]
  booth.press(breaks[each(0..4)])
  expect booth.press([:keep]) == "(rest)"
}

test "the booth waits between groups, and finishes a voice that was picked out of turn" {
  var booth = Booth("Ana: a\nLuis: b\nLuis (slow): c")
  booth.session.turn_to(Part { voice: "Luis", speed: :slow })
  expect booth.press([:go, :keep, :go, :keep, :go]) == "c (standby) b (standby) a"
}

test "a skipped cue comes back in the next recording" {
  var booth = Booth("Ana:\na\nb")
  expect booth.press([:skip, :keep, :go]) == "b (standby) (standby)"
  expect booth.press([:stop, :start, :go]) == "(stopped) (standby) a"
}

type Word = a | b | c | d | e
data Row { word: Word, contrast: Word?, is_luis: Bool, is_slow: Bool }

fn Row.text(self) -> Text {
  speaker = "{if @is_luis { "Luis" } else { "Ana" }} ({if @is_slow { "slow" } else { "" }})"
  match @contrast {
    some(other) if other != @word => "{speaker}: {@word.name} | {other.name}"
    else => "{speaker}: {@word.name}"
  }
}

test "whatever has happened, reading on records each missing phrase just once" (
  rows: List<Row>,
  steps: List<Step>,
  rows_at_first: u8,
) {
  texts = rows.map(row => row.text())
  settings = Settings { syllables_between_rests: 4, rest_seconds: 2 }
  var booth = Booth(texts[..Int(rows_at_first) % (texts.size + 1)].join("\n"), settings: settings)
  booth.press(steps)
  booth.press([:stop, :start])

  booth.plan.order = groups_of(texts.join("\n"))
  parsed = script.parse(texts.join("\n"))
  missing = cut_list(parsed, booth.session.log).filter(cut => cut.chosen is none)
  expected = booth.takes().size + Set.of(missing.filter_map(cut => cut.line.phrase())).size

  for _ in 0..60 { booth.press([:go, :keep]) }
  expect cut_list(parsed, booth.session.log).all(cut => cut.chosen is not none)
  expect booth.takes().size == expected
  expect json.try_decode<Session>(json.encode(booth.session)) == booth.session
}

// A key, and the tenths of a second before it.
data Press { step: Step, tenths: u8 }

// Counts back through the log as far as a long silence. Each take in it is one syllable.
fn spoken_by(voice: Str, session: Session, first_take: Size, now: Int, rest_ms: Int) -> Int {
  var spoken = 0, next_sound = now
  for it in reverse session.log.takes[first_take..] {
    if it.phrase.voice != voice { continue }
    beep = session.recordings[it.recording - 1].started_at
    if next_sound - (beep + it.end) >= rest_ms { break }
    spoken += 1
    next_sound = beep + it.start
  }

  spoken
}

test "each voice's count is what the log says that it has spoken since it rested" (
  presses: List<Press>,
) {
  settings = Settings { syllables_between_rests: 3, rest_seconds: 5 }
  var booth = Booth("Ana:\na | b\nc\nd\ne\nf\nLuis:\na\nb | c | d\ne\nf", settings: settings)
  var rested_at_take = Map<Text, Size>()
  for press in presses {
    booth.now += Int(press.tenths) * 100
    if press.step == :cut_rest_short and booth.session.phase is :resting(voice, _) {
      rested_at_take[voice] = booth.session.log.takes.size
    }

    booth.session.apply(press.step, booth.plan, booth.now)

    // Random keys alone would seldom read enough to need a rest.
    booth.press([:start, :go, :keep])
    for voice in ["Ana", "Luis"] {
      expect booth.session.strain.syllables(voice, booth.now, settings)
        == spoken_by(voice, booth.session, rested_at_take.get(voice) else 0, booth.now, 5000)
    }
  }
}

data SavedTake { recording: Int, start: Int, end: Int }

fn can_be_read(saved: [SavedTake]) -> Bool {
  entries = List.filled_by(
    saved.size,
    pass => json.fill(
      `{"phrase":{"text":"a","voice":"Ana"},"pass":?,"recording":?,"start":?,"end":?,"verdict":"kept"}`,
      pass,
      saved[pass].recording,
      saved[pass].start,
      saved[pass].end,
    ),
  )

  files = `"recordings":[{"started_at":0},{"started_at":9000}]`
  json.try_decode<Session>(`{` + files + `,"log":{"takes":[` + entries.join(",") + `]}}`)
    is not none
}

test "a saved session can't go back to an earlier recording" {
  saved = [1, 2, 1].map(recording => SavedTake { recording, start: 1000, end: 2000 })
  expect can_be_read(saved[..2]) and not can_be_read(saved)
}

// Recording 1 has takes from 3 s to 4 s, 4 s to 5 s and 7 s to 8 s of its file, and has ended.
// Recording 2 has one from 1 s to 2 s, and is showing the next prompt.
fn two_recordings() -> Booth {
  var booth = Booth("Ana:\na | b\nc\nd\ne")
  booth.press([:keep, :keep, :pause, :go, :fluff, :stop, :start, :go, :keep])
  booth.session.place_beep(1, 2000)
  booth
}

fn Booth.times(self) -> List<(Int, Int)> {
  places = List.filled_by(@session.log.takes.size, at => report.place_of(@session, at))
  places.map(it => (it.start, it.end))
}

test "a corrected take lasts from 0.1 seconds to five minutes, and starts no sooner than the beep" {
  var session = two_recordings().session
  expect session.correct(
    0,
    :start,
    each(1999, -Int.max_value()),
  ) fails CorrectionRefusal.before_beep
  expect session.correct(0, :end, 1999) fails CorrectionRefusal.before_beep
  expect session.correct(0, :start, each(3901, Int.max_value())) fails CorrectionRefusal.too_short
  expect session.correct(0, :end, 3099) fails CorrectionRefusal.too_short
  expect session.correct(2, :end, each(307_001, Int.max_value())) fails CorrectionRefusal.too_long
  expect session == two_recordings().session

  for ms in [2000, 3900] { session.correct(0, :start, ms) }
  session.correct(2, :end, 307_000)
  expect report.places_in(session, 1).map(it => it.end - it.start) == [100, 1000, 300_000]
}

test "a take can't be corrected or reset into its neighbor, until that has made room" {
  var booth = two_recordings()
  expect booth.session.correct(0, :end, 4001) fails CorrectionRefusal.meets_later(1)
  expect booth.session.correct(2, :start, 4999) fails CorrectionRefusal.meets_earlier(1)

  booth.session.correct(1, :start, 4300)
  booth.session.correct(0, :end, 4300)
  expect booth.session.reset(1) fails CorrectionRefusal.meets_earlier(0)
  expect booth.times() == [(3000, 4300), (4300, 5000), (7000, 8000), (1000, 2000)]

  for at in [0, 1] { booth.session.reset(at) }
  expect booth.session == two_recordings().session
}

test "the booth goes on just the same after a correction" (steps: List<Step>) {
  var plain = two_recordings(), corrected = two_recordings()
  corrected.session.correct(2, :end, 200_000)
  expect corrected.press(steps) == plain.press(steps)
  expect corrected.times()[2] == (7000, 200_000)
  corrected.session.reset(2)
  expect corrected.session == plain.session
}

type Change = type_in(u8) | type_out(u8) | reset | place_beep(u8)

test "corrections agree with a plain list of each take's times in its file" (
  changes: List<(u8, Change)>,
  is_ended: Bool,
) {
  var booth = two_recordings()
  if is_ended { booth.press([:stop]) }
  var logged = booth.times(), times = booth.times(), beep = 2000
  for (any_at, change) in changes {
    at = Int(any_at) % 4
    if change is :place_beep(tenths) {
      shift = Int(tenths) % 30 * 100 - beep
      for i in 0..3 {
        logged[i] = (logged[i].0 + shift, logged[i].1 + shift)
        times[i] = (times[i].0 + shift, times[i].1 + shift)
      }

      beep += shift
      booth.session.place_beep(1, BeepOffset(beep))
    } else {
      var wanted = copy times
      wanted[at] = match change {
        :type_in(step) => (Int(step) * 50, times[at].1)
        :type_out(step) => (times[at].0, Int(step) * 50)
        else => logged[at]
      }

      (start, end) = wanted[at]
      is_allowed = (at < 3 or is_ended or change is :reset)
        and start >= (if at < 3 { beep } else { 0 })
        and 100 <= end - start <= 300_000
        and wanted[0].1 <= wanted[1].0
        and wanted[1].1 <= wanted[2].0
      if is_allowed { times = wanted }

      var is_refused = false
      _ = {
        match change {
          :type_in(_) => booth.session.correct(at, :start, start)
          :type_out(_) => booth.session.correct(at, :end, end)
          else => booth.session.reset(at)
        }
      } catch _ {
        is_refused = true
      }

      expect is_refused == not is_allowed
    }

    expect booth.times() == times
    for i, it in booth.session.log.takes { expect it.is_corrected() == (times[i] != logged[i]) }
  }

  expect json.try_decode<Session>(json.encode(booth.session)) == booth.session
}

test "a saved session is refused if it has a correction that couldn't have been typed" {
  var session = two_recordings().session
  session.correct(1, :end, 5500)
  (saved, span) = (json.encode(session), `{"start":2000,"end":3500}`)
  expect json.try_decode<Session>(saved) == session

  (start, end) = each((1999, 3500), (2000, 5001), (2000, 2099), (2000, -Int.max_value()))
  expect json.try_decode<Session>(saved.replace(span, json.fill(`{"start":?,"end":?}`, start, end)))
    is none

  var booth = two_recordings()
  booth.press([:stop])
  booth.session.correct(3, :end, 2500)
  expect json.try_decode<Session>(json.encode(booth.session).replace("stopped", "standby")) is none
}
