# Reviews

## 2027-01-08, of commit 6d8c0b0

Tried the released site in Chromium, with real keys, clicks, files and downloads: odd scripts, the same lesson file twice, doubled booth buttons, reloads, odd times and settings, leaving a half-typed time in each way, backups with impossible corrections, replacing the course under an open dialog, full storage, a clock that jumps, and two windows at once. Corrected clips matched the file sample for sample, and the CSV and labels agreed with them. With 3,000 lines, or a set of 300 words, no step took over two seconds. Nobody listened, and no real recorder or other browser was used.

### Bugs

**1. A correction in one window, just after the actor's key in another, loses the take or the correction without a word.**
- *Input:* a course of 1,500 recorded lines and some still to read. Recording 2 runs in one window. In a second, type a new In for a take of recording 1. Press Space in the first, and Enter in the second 10 to 50 ms later.
- *Right:* both are kept. The ticket's case 6 lets a take be corrected while a later recording runs, and README.md says that a correction changes no other take, nor the booth. It owned to a loss only for keys "within a few milliseconds".
- *Seen:* one was lost in all 18 tries: the correction in 15, whose field went back to the old time, and the take in 3. There the booth showed "Take 1515 kept" and the next phrase, then went back to the earlier prompt with its old start. The next Space logged one chosen take over both prompts, so its clip would have the phrase twice. Nothing was lost at 100 ms or more. With 500 lines, 5 of 5 tries lost one at about 10 ms, and none did from 28 ms.

**2. A row goes to the wrong actor if its voice ends in a digit and its words begin with one, with no space between.** Chinese and Japanese put no space after a colon.
- *Input:* the cast `老师，学生1` (Teacher, Student 1), and the rows `老师：` / `请跟我读` / `学生1：3个苹果` / `学生1：你好`.
- *Right:* 学生1 reads `3个苹果`, since the row names a member of the cast before its colon. README.md gives a lone voice only the "rows that have no colon".
- *Seen:* 老师 is prompted with `学生1：3个苹果`, and the CSV has it as chosen, in that voice. No row is flagged, and the booth says "Every lesson line has its take". `Speaker 2:3 teas` under `Narrator:` does the same. With no lone voice above it, the row is refused with "Say who reads this", though it does say.

### Gaps for the owner to decide

Each was tried. README.md names them all but the last.
- **An early key can't be mended in one entry.** Takes usually touch, so a later Out is refused until the next take's In has been moved. If that take's words were since edited (`Adios.` to `Adiós.`), the refusal says to move an In that no dialog shows.
- **The right file keeps the wrong file's beep.** Attach a file whose beep is at 7.3 s, and then the right one, whose beep is at 2 s. "Beep at" stays at 7.301 with no message, and the clips are "Ready", 5.3 s late.
- **Clips are "Ready" whether or not the beep was found.** With the beep 130 s in, a passing warning is the only sign. A slate tone of 0.5 s at the file's start was reported as the beep, in place of the real one at 4 s.
- **With no cast, a line can vanish.** Under `Narrator:` / `Hello`, the row `Listen and repeat:` is neither recorded nor missing, and becomes the voice of the rows below.
- **A clock that's set forward during a reload goes unnoticed.** After a jump of a minute, a take of about a second was logged as over a minute long.
- **A file whose header says that it has no sound,** as a recorder may leave when its power fails, is attached as 0:00:00.00 though it holds 30 s. Every line is then "File too short".

README.md says that a window with the page from before corrections drops them when it saves. It didn't here: that window said that its changes couldn't be saved, and the corrections stayed.

## 2027-01-08, a second look, of commit fa20cc5

Tried the released site in Chromium, where the review above hadn't: killing the browser during a recording and reopening it at once, after five minutes and in two windows; frozen tabs, and Back; doubled keys in courses of up to 5,000 lines; doubled clicks at phone and tablet widths; rests that meet pairs, retakes and skips; the editor's undo and Chinese input; 100 lesson files at once; 1,000 pairs; the table's search, sorts and filters; a host without HTTPS; and Find the beep from 8 to 192 kHz, with hum, clipping, echo, line-up tones and broken samples. Every take outlasted the crashes. Nobody listened, and no real recorder or other browser was used. The two bugs above weren't tried again, and the code hasn't changed since.

### Bug

**3. In a large course, a doubled Space gives the next line a chosen take that nobody read.**
- *Input:* 4,000 different lines in three voices, with 3,900 recorded and a fluff before every fifth. Start a recording and start reading. At a prompt, press Space twice, 80 ms apart.
- *Right:* one take is logged, and the next phrase stays on the screen. README.md says that Space within 0.3 seconds of a take is ignored as a double press, and lists that as proved.
- *Seen:* two kept takes in 10 of 10 tries, though the keys' own timestamps were 80 or 81 ms apart. The second was logged as 0.40 to 0.52 s long, and the booth went on to the phrase after it. Its line isn't missing, so it's never asked for again. With 5,000 lines, also 10 of 10, the CSV had such a line as `chosen`, from 4.942 to 5.644.
- *How large:* with 3,000 lines, it happened in 4 of 10 tries with the Cut list open in a second window, and in none without. With 1,500, the size that README.md calls tested, it didn't at full or half speed, but did in 10 of 10 with Chromium's processor slowed four times, to stand for a slow laptop.

### Gaps for the owner to decide

Each was tried. README.md names the first two.
- **One file for two recordings gives the second the first one's sound.** This follows if the recorder runs on past End recording. With beeps at 2 s and 42 s, attaching the file to both set each "Beep at" to 2.001. Both said "Found a beep", and all the clips were "Ready".
- **Small jumps of the clock add up.** After three of 0.9 s, a take was logged as ending 2.7 s late, with no notice.
- **A recording that the recorder split into two files can't all be cut.** The second part's lines are "File too short". Attaching that part replaces the first, and "Beep at" can't be negative. The first part's lines then stay "Ready", with the second part's sound.
- **A missing bracket can give a line to the wrong actor,** much as in bug 2. With the cast `Ana, Luis`, under `Ana:` / `Hola`, the row `Luis (slow: Hola (amigo).` becomes Ana's words, and isn't flagged.
- **A time with more than three decimals is refused,** unless the rest are zeros. An In of `3.345678` gets "That isn't a time", which doesn't say what's wrong with it.
