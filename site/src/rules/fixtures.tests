import ./cues { Cues }
import ./groups { Group }
import ./script

pub fn groups_of(text: Str) -> List<Group> {
  parsed = script.parse(text)
  groups.running_order(Cues(parsed.phrases(), parsed.pairs).all())
}
