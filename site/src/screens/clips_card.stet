// How many lines will get a clip and why the others won't, with the button that downloads them.
import icons { Icon }
import ../clip_zip
import ../cuts
import ../rules/bundle
import ../rules/clips { Reason }
import ./file_warnings { DownloadWarnings }

live lessons = Map.of(cuts.all, cut => (cut.line.lesson.number, cut.line.lesson.title))

pub view ClipsCard() {
  var picked = 0

  // The script may lose the lesson that was picked, in another window.
  live lesson: Int? = if @lessons.has(@picked) { @picked } else { none }
  live lines = bundle.listings(cuts.all, cuts.rows, cuts.sounds, @lesson)
  live ready = @lines.count(it => it.sound is :ready(_))
  live name = if @lesson is some(number) { "lesson-{number}-clips.zip" } else { "course-clips.zip" }

  <div class="card row clips-card">
    <h2>"Clips"</h2>
    <select aria-label="Clips for" value={@lesson else 0} on.change={@picked = value}>
      <option value="0">"Whole course"</option>
      for number, title in @lessons { <option value="{number}">"{number}. {title}"</option> }
    </select>
    <ul class="row clip-counts">
      <li>"Ready " <b>"{@ready}"</b></li>
      for reason in Reason.all {
        count = @lines.count(it => it.sound == :lacking(reason))
        <li class.muted={count == 0}>
          "{reason.label} " <b class.danger={count > 0}>"{count}"</b>
        </li>
      }
    </ul>
    <div class="row end">
      if clip_zip.is_running {
        <progress aria-label="Making the ZIP" value={clip_zip.progress}></progress>
        <button on.click={clip_zip.cancel()}>"Cancel"</button>
      }
      <button
        disabled={@ready == 0 or clip_zip.is_running}
        on.click={clip_zip.download(@name, @lines)}
      >
        <Icon name={icons.download}/>"Download clips"
      </button>
    </div>
    <DownloadWarnings/>
  </div>
}
