// Small views that several screens use.
import ../navigation
import ../rules/cues { Cue }

pub view CueText(cue: Cue) {
  <bdi class="spoken" class.contrast={cue.is_contrast()}>{cue.text()}</bdi>
}

pub view NoScript() {
  <div class="empty">
    <h1>"Nothing to record yet"</h1>
    <p>"Paste your lessons first, with a voice for each line."</p>
    <button class="primary" on.click={navigation.show(:script)}>"Go to the script"</button>
  </div>
}
