// How many lines will get a clip, and why the others won't.
import ../rules/clips { Reason }
import ../sound_files

pub view ClipsCard() {
  live sounds = sound_files.line_sounds

  <div class="card row clips-card">
    <h2>"Clips"</h2>
    <ul class="row clip-counts">
      <li>"Ready " <b>"{@sounds.count(it => it is :ready(_))}"</b></li>
      for reason in Reason.all {
        count = @sounds.count(it => it == :lacking(reason))
        <li class.muted={count == 0}>
          "{reason.label} " <b class.danger={count > 0}>"{count}"</b>
        </li>
      }
    </ul>
  </div>
}
