// The merged phrases, group by group, with the settings that pace the session.
import icons { Icon }
import ../booth
import ../course
import ../navigation
import ../rules/cues { Cue }
import ../rules/groups { Group, syllables_in }
import ../rules/rests
import ../rules/settings { Settings }
import ../session_store
import ./parts { CueText, NoScript }

pub view OrderScreen() {
  live after_rests = rests.forecast(course.order, course.settings)

  if course.order.is_empty() {
    <NoScript/>
  } else {
    <div class="order-screen">
      <div class="stack">
        <hgroup>
          <h1>"Running order"</h1>
          <p>"Each phrase once, grouped so that a voice stays at one speed."</p>
        </hgroup>
        for group in course.order {
          <section class="card">
            <GroupHeading group={group}/>
            <ul>
              for cue in group.cues key cue.first() {
                if @after_rests.has(cue.first()) {
                  <li class="rest"><Icon name={icons.glass_water}/>"Voice rest about here"</li>
                }
                <CueRow cue={cue}/>
              }
            </ul>
          </section>
        }
      </div>
      <aside class="card stack"><Pacing/></aside>
    </div>
  }
}

view GroupHeading(group: Group) {
  phrases = group.cues.sum(cue => cue.phrases.size).with_noun("phrase", "phrases")
  syllables = group.cues.sum(syllables_in).with_noun("syllable", "syllables")

  <header class="row">
    <div>
      <h2>{group.part.title()}</h2>
      <small class="muted">"{phrases}, about {syllables}"</small>
    </div>
    if group.cues.any(cue => session_store.log.chosen_pass(cue) is none) {
      <button class="small end" aria-label="Record {group.part.title()}" on.click={record(group)}>
        <Icon name={icons.mic}/>"Record"
      </button>
    } else {
      <span class="badge success end">"Done"</span>
    }
  </header>
}

fn record(group: Group) {
  booth.turn_to(group.part)
  navigation.show(:booth)
}

view CueRow(cue: Cue) {
  live labels = cue.phrases.flat_map(phrase => course.labels_of(phrase))
  live is_recorded = session_store.log.chosen_pass(cue) is not none

  <li class="cue" class.recorded={@is_recorded}>
    <span class="tick" role="img" aria-label={if @is_recorded { "Recorded" } else { "To record" }}>
      <Icon name={if @is_recorded { icons.circle_check } else { icons.circle_dashed }}/>
    </span>
    <span><CueText cue={cue}/>" "<i class="muted">{cue.first().note}</i></span>
    <small class="muted">{@labels.join(", ")}</small>
  </li>
}

view Pacing() {
  <h2>"Pacing"</h2>
  <label>
    "Syllables between rests"
    <input
      id="rest-after"
      inputmode="numeric"
      value={course.settings.syllables_between_rests}
      on.change={course.set_settings(Settings {
        ..course.settings,
        syllables_between_rests: value,
      })}
    />
    <small>"Counted for each voice, fluffs included."</small>
  </label>
  <label>
    "Seconds of rest"
    <input
      id="rest-seconds"
      inputmode="numeric"
      value={course.settings.rest_seconds}
      on.change={course.set_settings(Settings { ..course.settings, rest_seconds: value })}
    />
    <small>"Enter 0 for no rests."</small>
  </label>
  <label>
    "Prompts before a retake"
    <input
      id="retake-gap"
      inputmode="numeric"
      value={course.settings.retake_gap}
      on.change={course.set_settings(Settings { ..course.settings, retake_gap: value })}
    />
    <small>"Enter 0 to retake a fluff at once."</small>
  </label>
}
