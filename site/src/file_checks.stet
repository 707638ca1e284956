// Checks each attached file for the signs that its clips would have the wrong sound.
import ./attachments { Attachment }
import ./beep_search
import ./rules/beep_finder
import ./rules/twins { Source, twins_of }

pub type BeepCheck = present | absent | unreadable

pub data Findings {
  source: Source,
  // Whether the file has a beep at "Beep at". It's none until that has been listened for.
  beep: BeepCheck?,
  // The recordings that would get the same sound, with this one, if there are any others.
  twins: List<Int>,
}

// Each is for just one file and one "Beep at", so none goes stale.
var beep_checks = Map<Source, BeepCheck>()

// These two go by the recording's number, in order, and have only those with a file.
live sources = Map.of(attachments.all.values(), it => (it.id.number, source_of(it)))
pub live findings = Map.of(@sources.keys(), recording => (recording, findings_for(recording)))

// A search is about to move "Beep at", so a warning meanwhile would only flash.
live next_to_check = attachments.all.values().first_where(it => {
  not @beep_checks.has(source_of(it)) and not beep_search.is_running(it.id)
})

fn source_of(it: Attachment) -> Source {
  Source { file_id: it.file.id, name: it.file.name, size: it.file.size, beep_at: it.beep_at }
}

fn findings_for(recording: Int) -> Findings {
  source = @sources[recording]
  Findings { source, beep: @beep_checks.get(source), twins: twins_of(recording, @sources) }
}

task check_beeps {
  restart on @next_to_check.map(it => source_of(it))

  attached = copy @next_to_check else return
  check: BeepCheck = {
    is_there = await beep_finder.has_beep_at(
      attached.file.wav,
      attached.beep_at,
      (from, to) => await attached.file.bytes_between(from, to),
    )
    if is_there { :present } else { :absent }
  } catch _ {
    :unreadable
  }

  @beep_checks[source_of(attached)] = check
}
