// Listens for the beep in a recorder's file. Times are in milliseconds.
import math { tau }
import ./session { BeepOffset }
import ./wav { Rate, Wav }

const hertz = 1000
const shortest_ms = 150
const longest_ms = 500

// A beep is at a time if it starts this close to it.
pub const beep_leeway_ms = 100

// How far out a tone's measured length may be.
const slack_ms = 10

// Sound is judged this much at a time, which tells 1,000 Hz from a tone that's 25 Hz away.
const window_ms = 20

// A tone's ends are where it has fallen to a quarter of its level, which is this much of its power.
// By then only a quarter of the window is on it, so the middle is `overhang_ms` past its end.
const edge_power = 1.0 / 16.0
const overhang_ms = window_ms / 4

// A room's echoes can all but cancel the middle of a beep.
const longest_dip_ms = 250

// Hum and rumble below this are turned down, so that they can't hide a quiet beep.
const rumble_hertz = 300.0

// A millisecond of one channel: how well it matches a sine and a cosine at the beep's pitch, and
// its energy at any pitch.
data Slice { sine: F64 = 0.0, cosine: F64 = 0.0, energy: F64 = 0.0 }

// The power at the beep's pitch around one moment, and whether that's most of what can be heard.
data Heard { power: F64, is_pure: Bool }

// The start of the beep that's nearest `near`. The file is fetched a second at a time.
pub fn find<E>(
  wav: Wav,
  near: BeepOffset,
  bytes_between: fn(Int, Int) -> List<u8> fails E,
  reach_ms: Int = 120_000,
) -> BeepOffset? fails E {
  rate = wav.format.rate
  angles = List.filled_by(rate, i => tau * F64(hertz * i) / F64(rate))
  (sines, cosines) = (angles.map(it => it.sin()), angles.map(it => it.cos()))

  // With a second to spare at each end, part of a long tone can't pass for a beep.
  first = max(0, (near - reach_ms) / 1000 - 1)
  last = min(wav.samples / rate, (near + reach_ms) / 1000 + 1)
  var channels = List.filled(wav.format.channels, List<Slice>())
  for second in first..=last {
    end = min(wav.samples, (second + 1) * rate)
    sound = bytes_between(wav.offset_of(second * rate), wav.offset_of(end))
    for channel, edit slices in channels {
      slices.append(slices_of(wav.format.levels(sound, channel), rate, sines, cosines))
    }
  }

  starts = channels.flat_map(slices => beeps_in(hear(slices, rate)))
  beeps = starts.filter_map(start => BeepOffset.of(first * 1000 + start))
  beeps.filter(it => (it - near).abs() <= reach_ms).min_by(it => ((it - near).abs(), it))
}

// Whether `find` would accept a beep at this time. It only needs the few seconds around it.
pub fn has_beep_at<E>(
  wav: Wav,
  time: BeepOffset,
  bytes_between: fn(Int, Int) -> List<u8> fails E,
) -> Bool fails E {
  nearest = find(wav, time, bytes_between, reach_ms: 2000)
  nearest is some(it) and (it - time).abs() <= beep_leeway_ms
}

// `levels` begins on a whole second, and is at most a second long.
fn slices_of(levels: [F64], rate: Rate, sines: [F64], cosines: [F64]) -> List<Slice> {
  kept = 1.0 / (1.0 + tau * rumble_hertz / F64(rate))
  var previous = levels.first() else return []
  var filtered = 0.0, slices = List<Slice>()
  for ms in 0..levels.size * 1000 / rate {
    var sine = 0.0, cosine = 0.0, energy = 0.0
    for i in ms * rate / 1000..(ms + 1) * rate / 1000 {
      filtered = kept * (filtered + levels[i] - previous)
      previous = levels[i]
      sine += filtered * sines[i]
      cosine += filtered * cosines[i]
      energy += filtered * filtered
    }

    slices.push(Slice { sine, cosine, energy })
  }

  slices
}

fn hear(slices: [Slice], rate: Rate) -> List<Heard> {
  samples = F64(rate * window_ms) / 1000.0
  List.filled_by(slices.size, ms => {
    var sine = 0.0, cosine = 0.0, energy = 0.0
    for it in slices[max(0, ms - window_ms / 2)..min(slices.size, ms + window_ms / 2)] {
      sine += it.sine
      cosine += it.cosine
      energy += it.energy
    }

    // For a pure tone, this is all of the energy.
    power = 2.0 * (sine * sine + cosine * cosine) / samples
    Heard { power, is_pure: power > energy / 2.0 }
  })
}

// The loudest tones are measured first, so that what leads up to one or echoes it isn't another.
fn beeps_in(heard: [Heard]) -> List<Int> {
  var peaks = List.filled_by(heard.size, ms => ms).filter(ms => heard[ms].is_pure)
  peaks.sort_with((a, b) => heard[a].power > heard[b].power)

  var is_measured = List.filled(heard.size, false), starts = List<Int>()
  for peak in peaks {
    if is_measured[peak] { continue }
    (first, is_after_another) = follow(heard, is_measured, peak, -1)
    (last, is_before_another) = follow(heard, is_measured, peak, 1)
    var start = first, end = last + 1
    is_measured[start..end].fill(true)

    // The window can't hang over the ends of the file.
    if start > 0 { start += overhang_ms }
    if end < heard.size { end -= overhang_ms }
    if not (is_after_another or is_before_another)
        and shortest_ms - slack_ms <= end - start <= longest_ms + slack_ms
        and heard[start..end].count(it => it.is_pure) * 3 >= (end - start) * 2 {
      starts.push(start)
    }
  }

  starts
}

// Follows a tone from its peak, back or on, to the last moment that it's loud. Also says whether it
// runs into one that has been measured.
fn follow(heard: [Heard], is_measured: [Bool], peak: Int, step: Int) -> (Int, Bool) {
  edge = heard[peak].power * edge_power
  var last_loud = peak, last_heard = peak, at = peak + step
  while 0 <= at < heard.size
      and (at - last_loud).abs() <= longest_dip_ms
      and (at - last_heard).abs() <= window_ms {
    if is_measured[at] { return (last_loud, true) }
    if heard[at].power >= edge and (heard[at].is_pure or at == last_loud + step) { last_loud = at }
    if heard[at].is_pure or at == last_loud { last_heard = at }
    at += step
  }

  (last_loud, false)
}
