// Merges a script's duplicates, and gathers its phrases into cues.
import ./phrase { Phrase }
import ./script { Pair }

// What an actor reads in one go: a phrase by itself, or all the words that contrast with each
// other. Pairs that share a word make one cue, since that word is only recorded once.
pub data Cue { phrases: List<Phrase> } where phrases.size > 0

pub fn Cue.first(self) -> Phrase { @phrases[0] }

pub fn Cue.text(self) -> Text { @phrases.map(phrase => phrase.text).join(" | ") }

pub fn Cue.is_contrast(self) -> Bool { @phrases.size > 1 }

// Every phrase is in just one cue, and is there once.
pub type Cues { pub readonly ids: Map<Phrase, Int>, pub readonly by_id: Map<Int, Cue> }
  claim every phrase, id in @ids { @by_id.get(id) is some(cue) and cue.phrases.has(phrase) }
  claim every id, cue in @by_id {
    every phrase in cue.phrases { @ids.get(phrase) == id }
  }
  claim every _, cue in @by_id { has_no_repeats(cue.phrases) }

spec fn has_no_repeats(phrases: [Phrase]) -> Bool {
  every later in 0..phrases.size {
    every earlier in 0..later { phrases[earlier] != phrases[later] }
  }
}

spec fn is_joined(ids: Map<Phrase, Int>, pair: Pair) -> Bool {
  not ids.has(pair.first) or not ids.has(pair.second) or ids.get(pair.first) == ids.get(pair.second)
}

// None of the set's words contrasts with a word outside it.
pub spec fn is_whole(set: Cue, pairs: [Pair]) -> Bool {
  every pair in pairs { set.phrases.has(pair.first) == set.phrases.has(pair.second) }
}

// No cue has one word in the set and another outside it.
pub spec fn keeps_apart(ids: Map<Phrase, Int>, set: Cue) -> Bool {
  every inside, id in ids {
    every other, other_id in ids {
      if id == other_id and set.phrases.has(inside) { set.phrases.has(other) }
    }
  }
}

pub fn Cues.new(phrases: [Phrase], pairs: [Pair]) -> Cues {
  claim every phrase: Phrase { result.ids.has(phrase) == phrases.has(phrase) }
  claim every pair in pairs { is_joined(result.ids, pair) }

  // Only pairs join phrases, so a fluff never costs the take of a word that it doesn't contrast
  // with.
  claim every set: Cue {
    if is_whole(set, pairs) { keeps_apart(result.ids, set) }
  }

  var ids = Map<Phrase, Int>()
  for i, phrase in phrases {
    invariant every seen, id in ids { 0 <= id < i and phrases[id] == seen }

    if not ids.has(phrase) { ids[phrase] = i }
  }

  for at, pair in pairs {
    invariant every phrase: Phrase { ids.has(phrase) == phrases.has(phrase) }

    // A later pair never undoes an earlier one.
    invariant every done in pairs[..at] { is_joined(ids, done) }

    // A pair lies all inside a whole set or all outside it, so joining it never crosses the edge.
    invariant every set: Cue {
      if is_whole(set, pairs) { keeps_apart(ids, set) }
    }

    join(edit ids, pair)
  }

  gather(ids)
}

// Moves everything that's in the second word's cue to the first word's.
fn join(edit ids: Map<Phrase, Int>, pair: Pair) {
  claim every phrase: Phrase { ids.has(phrase) == (old ids).has(phrase) }
  claim is_joined(ids, pair)
  claim every other: Pair {
    if is_joined(old ids, other) { is_joined(ids, other) }
  }

  claim every set: Cue {
    if keeps_apart(old ids, set) and set.phrases.has(pair.first) == set.phrases.has(pair.second) {
      keeps_apart(ids, set)
    }
  }

  kept = ids.get(pair.first) else return
  dropped = ids.get(pair.second) else return
  for _, edit id in ids {
    if id == dropped { id = kept }
  }
}

fn gather(take ids: Map<Phrase, Int>) -> Cues {
  var by_id = Map<Int, Cue>()
  for phrase, id in ids {
    invariant every _, cue in by_id {
      every done in cue.phrases { not _rest.has(done) }
    }

    invariant every _, cue in by_id { has_no_repeats(cue.phrases) }

    if edit by_id.get(id) is some(cue) {
      cue.phrases.push(phrase)
    } else {
      by_id[id] = Cue { phrases: [phrase] }
    }
  }

  Cues { ids, by_id }
}

// The cues, in the order that the script first needs them.
pub fn Cues.all(self) -> List<Cue> {
  // These are just the cues that the cut list looks for.
  claim every phrase, _ in @ids { @cue_of(phrase) is some(cue) and result.has(cue) }
  claim every cue in result { @cue_of(cue.first()) == cue }

  @by_id.values()
}

pub fn Cues.cue_of(self, phrase: Phrase) -> Cue? { @by_id.get(try @ids.get(phrase)) }

pub fn Cues.phrase_count(self) -> Size { @ids.size }
