// Where the producer pastes the lessons, and sees what merging them saves.
import icons { Icon }
import uploads
import extra/code_view
import ../course
import ../course_files
import ../navigation
import ../rules/large_sets
import ../rules/lookalikes { Spelling }
import ../rules/script { Line }

pub view ScriptScreen() {
  <div class="script-screen">
    <div class="stack">
      <Heading/>
      <CastField/>
      <uploads.DropZone on.files={open_all(value)}><Editor/></uploads.DropZone>
    </div>
    <aside class="stack">
      <Savings/>
      <Voices/>
      <Problems/>
      <LargeSets/>
      <Lookalikes/>
      <Format/>
    </aside>
  </div>
}

fn open_all(files: [File]) {
  for file in files { course_files.open(file) }
}

view Heading() {
  <header class="row">
    <hgroup>
      <h1>"Record each phrase once"</h1>
      <p>
        if course.is_sample {
          "Try these sample lessons, or start a new course and paste your own."
        } else {
          "Paste every lesson here, and their exact repeats are merged."
        }
      </p>
    </hgroup>
    <div class="row">
      <uploads.FileButton class="ghost" accept=".txt,.md,.json" on.files={open_all(value)}>
        <Icon name={icons.folder_open}/>"Open"
      </uploads.FileButton>
      <button class="ghost" on.click={course_files.back_up()}>
        <Icon name={icons.download}/>"Back up"
      </button>
      <button class="ghost" on.click={course_files.start_over()}>
        <Icon name={icons.file_plus}/>"New course"
      </button>
    </div>
  </header>
}

view CastField() {
  <div class="cast">
    <label for="cast">"Cast"</label>
    <input
      id="cast"
      aria-describedby="cast-hint"
      autocomplete="off"
      value={course.cast_text}
      on.input={course.set_cast(value)}
    />
    <small id="cast-hint" class="muted">
      "Names, separated by commas. With none, whatever comes before a colon is taken for a voice."
    </small>
  </div>
}

view Editor() {
  var draft = course.text

  // The script may also be replaced from a file or another window.
  task follow_course {
    restart on course.text

    @draft = course.text
  }

  <code_view.CodeField
    aria-label="Lessons"
    placeholder="Ana (slow): Buenos días."
    value={edit @draft}
    marks={marks(course.text, course.script.lines)}
    on.input={course.set_text(@draft)}
  />
}

fn marks(text: Str, lines: [Line]) -> List<code_view.Mark> {
  rows = text.lines()
  unreadable = lines.filter(line => line.phrase() is none)
  unreadable.map(line => code_view.Mark { line: line.row, start: 0, end: rows[line.row - 1].size })
}

view Savings() {
  live lines = course.script.phrases().size
  live phrases = course.cues.phrase_count()
  live contrasts = course.cues.all().count(cue => cue.is_contrast())

  <div class="card stack">
    <dl class="stats">
      <div><dt>"Lesson lines"</dt><dd>"{course.script.lines.size}"</dd></div>
      <div><dt>"To record"</dt><dd>"{@phrases}"</dd></div>
    </dl>
    if @lines > 0 {
      <div class="savings" aria-hidden="true">
        <span style.width="{@phrases * 100 / @lines}%"></span>
      </div>
      <p class="muted">
        "{(@lines - @phrases).with_noun("repeat", "repeats")} merged · "
        "{@contrasts.with_noun("contrast", "contrasts")} kept together"
      </p>
      <button class="primary" on.click={navigation.show(:order)}>"See the running order"</button>
    }
  </div>
}

view Voices() {
  live voices = course.script.voices()

  if @voices.size > 0 {
    <div class="notice voices">
      <h2>"Voices found"</h2>
      <ul>
        for voice, lines in @voices {
          <li><bdi>{voice}</bdi>" "<small>{lines.with_noun("line", "lines")}</small></li>
        }
      </ul>
    </div>
  }
}

view Problems() {
  if course.script.lines.any(line => line.phrase() is none) {
    <div class="notice problems">
      <h2>"Can’t be recorded yet"</h2>
      <ul>
        for line in course.script.lines {
          :unreadable(text, problem) = line.content else continue
          <li>
            <span><b>"Row {line.row} "</b><bdi>{text}</bdi></span><small>{problem.advice}</small>
          </li>
        }
      </ul>
    </div>
  }
}

view LargeSets() {
  live found = large_sets.find(course.script, course.cues)

  if not @found.is_empty() {
    <div class="notice large-sets">
      <h2>"Long contrasting sets"</h2>
      <ul>
        for i, set in @found key i {
          <li><span><b>"{set.words} words "</b>"in {set.place()}"</span></li>
        }
      </ul>
      <small>
        "Pairs that share a word make one set, and one fluff retakes it all. To split a set, write "
        "shorter rows that share no word, or give some of its rows a different delivery note."
      </small>
    </div>
  }
}

view Lookalikes() {
  live found = lookalikes.find(course.script, course.cues)

  if not @found.is_empty() {
    <div class="notice lookalikes">
      <h2>"Nearly the same"</h2>
      <small>"These are recorded separately. To merge them, make them match exactly."</small>
      <ul>
        for i, pair in @found key i {
          <li><Spelled spelling={pair.earlier}/><Spelled spelling={pair.later}/></li>
        }
      </ul>
    </div>
  }
}

view Spelled(spelling: Spelling) {
  <span>
    <b>"Row {spelling.row} "</b>"{spelling.phrase.speaker()}: "<bdi>{spelling.phrase.text}</bdi>
  </span>
}

view Format() {
  <div class="format">
    <h2>"How to write it"</h2>
    <dl>
      <dt>"# Greetings"</dt>
      <dd>"Begins a lesson."</dd>
      <dt>"Ana (slow, warm): Hola."</dt>
      <dd>"A voice, an optional delivery note, and the words. “slow” or “fast” sets the speed."</dd>
      <dt>"Ana: pero | perro"</dt>
      <dd>"Contrasting words, always retaken together."</dd>
      <dt>"Luis:"</dt>
      <dd>"Reads the lesson’s later rows that have no colon."</dd>
      <dt>"// Ask Ana about this"</dt>
      <dd>"A remark, which isn’t recorded."</dd>
    </dl>
  </div>
}
