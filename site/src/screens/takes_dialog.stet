// Every reading of one cue, from which the producer picks one or asks for another.
import widgets/dialog
import ../course
import ../producer
import ../rules/cues { Cue }
import ../rules/readings { Reading, readings_of }
import ../rules/report
import ../session_store
import ./play_button { PlayButton, obstacle, wait_for_recording }
import ./take_times { TakeTimes }

pub view TakesDialog(cue: Cue, on.close) {
  live readings = readings_of(cue, session_store.log)
  live labels = cue.phrases.flat_map(phrase => course.labels_of(phrase))

  <dialog.Dialog class="takes-dialog" aria-label="Takes" on.close={on.close()}>
    <div class="stack">
      <hgroup>
        <h2><bdi>{cue.text()}</bdi></h2>
        <p>"{cue.first().speaker()}, for {@labels.join(", ")}"</p>
      </hgroup>
      if cue.is_contrast() {
        <p>"These words contrast, so they’re chosen and retaken together."</p>
      }
      if @readings.is_empty() { <p class="muted">"This hasn’t been read yet."</p> }
      if session_store.is_recording and not @readings.is_empty() {
        <p class="alert">
          <span class="obstacle">{wait_for_recording}</span>
          " Its own takes can be corrected once it has ended."
        </p>
      }
      <ul class="list" tabindex="-1">
        for reading in @readings { <ReadingRow cue={cue} reading={reading}/> }
      </ul>
      <footer class="row">
        if session_store.log.chosen_pass(cue) is none {
          <span class="muted">"The booth will ask for it."</span>
        } else {
          <button on.click={producer.reject(cue)}>"Ask for a retake"</button>
        }
        <button class="primary end" autofocus on.click={on.close()}>"Done"</button>
      </footer>
    </div>
  </dialog.Dialog>
}

view ReadingRow(cue: Cue, reading: Reading) {
  <li>
    <div class="takes">
      for at in reading.positions {
        (place, text) =
          (report.place_of(session_store.session, at), session_store.log.takes[at].phrase.text)
        <p class="take">
          <b>"Take {place.number} "</b>
          if cue.is_contrast() { <bdi title={text}>"{text} "</bdi> }
          <span class="muted">"in recording {place.recording}"</span>
        </p>
        <TakeTimes at={at}/>
      }
    </div>
    <span class="outcome">
      <span
        class="badge"
        class.success={reading.outcome == :chosen}
        class.danger={reading.outcome == :fluffed}
      >
        {reading.outcome.label}
      </span>
      if not session_store.is_recording and obstacle(reading.positions) is some(reason) {
        <small class="obstacle muted">{reason}</small>
      }
    </span>
    <span class="buttons">
      <PlayButton name="take {reading.positions[0] + 1}" positions={reading.positions}/>
      if reading.can_choose {
        <button
          class="small"
          aria-label="Use take {reading.positions[0] + 1}"
          on.click={producer.choose(cue, reading.pass)}
        >
          "Use"
        </button>
      }
    </span>
  </li>
}
