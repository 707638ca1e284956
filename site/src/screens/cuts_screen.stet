// What the editor is handed.
import browser
import icons { Icon }
import ../cuts
import ../rules/exports
import ../session_store
import ./clips_card { ClipsCard }
import ./cuts_table { CutsTable }
import ./parts { NoScript }
import ./recordings { Recordings }

fn download() {
  Files.download(File([exports.spreadsheet(cuts.rows)], "cut-list.csv"))
}

pub view CutsScreen() {
  if cuts.all.is_empty() {
    <NoScript/>
  } else {
    <div class="stack cuts-screen">
      <header class="row">
        <hgroup>
          <h1>"Cut list"</h1>
          <p>"Every lesson line, with the take to use and where to find it."</p>
        </hgroup>
        <button class="primary" on.click={download()}>
          <Icon name={icons.download}/>"Download CSV"
        </button>
      </header>
      <dl class="stats">
        <div><dt>"Lesson lines"</dt><dd>"{cuts.all.size}"</dd></div>
        <div><dt>"With a take"</dt><dd>"{cuts.all.size - cuts.missing_count}"</dd></div>
        <div>
          <dt>"Missing"</dt><dd class.danger={cuts.missing_count > 0}>"{cuts.missing_count}"</dd>
        </div>
        <div><dt>"Takes read"</dt><dd>"{session_store.log.takes.size}"</dd></div>
      </dl>
      <Recordings/>
      <ClipsCard/>
      <CutsTable/>
    </div>
  }
}
