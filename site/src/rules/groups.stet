// The running order, in which one voice reads everything at one speed before anything changes.
import ./cues { Cue }
import ./phrase { Speed }
import ./syllables

pub data Part { voice: Text, speed: Speed }

pub data Group { key part: Part, cues: List<Cue> }

pub fn Part.title(self) -> Text { "{@voice} · {@speed.label}" }

// Contrasting words are written on one row, so a cue's phrases all have the same voice and note.
pub fn part_of(cue: Cue) -> Part {
  Part { voice: cue.first().voice, speed: cue.first().speed() }
}

pub fn syllables_in(cue: Cue) -> Int { cue.phrases.sum(phrase => syllables.count(phrase.text)) }

// Voices come in the order that they first speak, and a group keeps its cues in the script's order.
pub fn running_order(cues: [Cue]) -> List<Group> {
  claim every cue in cues {
    any group in result { group.cues.has(cue) }
  }

  claim every group in result {
    every cue in group.cues { cues.has(cue) and part_of(cue) == group.part }
  }

  // A voice has one group at each speed.
  claim every later in 0..result.size {
    every earlier in 0..later { result[earlier].part != result[later].part }
  }

  var groups = List<Group>()
  for cue in cues {
    part = part_of(cue)
    if groups.find_where(group => group.part == part) is some(at) {
      groups[at].cues.push(cue)
    } else {
      groups.push(Group { part, cues: [cue] })
    }
  }

  voices = groups.map(group => group.part.voice)
  groups.sorted_by(group => {
    first_heard = voices.find(group.part.voice) else panic("every group's voice is listed")
    (first_heard, Int(group.part.speed))
  })
}
