// The session, which is saved in the browser and shared by all of the page's windows.
//
// A browser has no lock on its storage, and tells a window of another's save a moment late. A
// window that saved the whole session could wipe out a take that it hadn't yet heard of. So this is
// how the windows agree:
//
// 1. Each step in the booth saves the whole session, in the ledger (`save_step`).
// 2. Any other change is saved as an edit, under a key of its own, so that no window can save over
//    another's (`save_edit`).
// 3. Every window shows the ledger with the waiting edits made to it, in the same order (`ledger`).
// 4. The booth's next save has those edits in it, and lists them as settled, so that none is made
//    twice. The saves after that remove their keys.
// 5. A session that replaces this one has a new course id, and edits for any other id are ignored.
import format { Flat }
import json
import page
import storage
import widgets/toasts
import ./course
import ./rules/edits { Change, Edit, Ledger }
import ./rules/session { Session, Step, upgraded }

const edit_prefix = "prompter-edit-"

// A key that comes this soon after another window's Use or Ask for a retake still logs its take.
const notice_to_actor = 300ms

// Each edit that's removed wakes the other windows, so a thousand at once would freeze them.
const edits_removed_at_once = 20

live last_save = storage.slot(
  "prompter-session",
  Ledger { session: Flat(Session()) },
  from_text: read_ledger,
  area: :unsent,
)

var stored_edits = stored_ids().filter_map(read_edit)

// These didn't fit in the storage, and last no longer than the window.
var unstored_edits: List<Edit> = []

// The ids of the edits that were made in this window.
var own_edits: List<Text> = []

live other_windows = storage.watch(edit_prefix, on.outside_change: hear_edits())
live heard_edits = @stored_edits + @unstored_edits
live waiting_edits = @heard_edits.filter(it => @last_save.value.awaits(it))
live ledger = settled(@last_save.value, @waiting_edits)
live lost_edits = @own_edits.filter(id => @ledger.settled.get(id) == false)

pub live session = @ledger.session.value
pub live log = @session.log
pub live is_recording = @session.phase is not :stopped
pub live is_unreadable = @last_save.is_unreadable

// This is new whenever the session is replaced, even by its own backup.
pub live course_id = @last_save.value.course_id

fn settled(take saved: Ledger, waiting: [Edit]) -> Ledger {
  saved.settle(waiting)
  saved
}

// `time` is the wall clock in milliseconds.
pub fn save_step(step: Step, time: Int) {
  // An edit that this window hasn't shown yet will come after the step, so it can't cost a take.
  (plan, heard) = (course.plan, copy @heard_edits)
  done = heard.filter(it => @last_save.value.settled.has(it.id))
  @last_save.change(it => {
    it.settle(heard)
    it.session.value.apply(step, plan, time)
  })

  if not @last_save.has_failed { remove_edits(done[..min(done.size, edits_removed_at_once)]) }
}

pub fn save_edit(take change: Change) {
  catch_up()
  (id, turn) = (page.uuid(), (@heard_edits.map(it => it.turn).max() else 0) + 1)
  added = Edit { id, course_id: @course_id, turn, change }
  if Storage.set(:unsent, "{edit_prefix}{id}", json.encode(added)) {
    renew_spare_copy(id)
    @stored_edits.push(added)
  } else {
    message = "That change couldn’t be saved in this browser. Back up before you close this window."
    toasts.show(message, kind: :error, duration: 10s)
    @unstored_edits.push(added)
  }

  @own_edits.push(id)
}

pub fn replace(take next: Session, now: Int) {
  // Whatever recorder was running when a backup was made has stopped since.
  next.apply(:stop, course.plan, now)
  @last_save.set(Ledger { session: Flat(next), course_id: page.uuid() })
  if not @last_save.has_failed { remove_edits(@heard_edits) }
}

// Reads the booth's last save, even if this window hasn't yet been told of it.
pub fn catch_up_with_booth() { @last_save.read_again() }

// Reads the edits as well.
pub fn catch_up() {
  catch_up_with_booth()
  update_edits(stored_ids())
}

// This is right even if the window hasn't yet heard of another's beep.
pub fn is_recording_now() -> Bool {
  catch_up_with_booth()
  @is_recording
}

action hear_edits() {
  skip if running

  var ids = stored_ids()
  if @session.phase is :reading(_)
      and unheard_among(ids).any(it => it.change is :choose(_, _) | :reject(_)) {
    await sleep(notice_to_actor)
    ids = stored_ids()
  }

  update_edits(ids)
}

task report_lost_edits {
  run while not @lost_edits.is_empty()

  message =
    "The change that you just made wasn’t kept, because it clashed with one in another window."
  toasts.show(message, kind: :error, duration: 0s)
  lost = copy @lost_edits
  @own_edits.retain(id => not lost.has(id))
}

fn read_ledger(text: Str) -> Ledger? {
  found = try json.try_decode<Ledger>(text)
  Ledger { ..found, session: Flat(upgraded(found.session.value)) }
}

fn stored_ids() -> List<Text> {
  Storage.keys(:unsent).filter_map(key => copy key.strip_prefix(edit_prefix))
}

fn read_edit(id: Text) -> Edit? {
  json.try_decode<Edit>(try Storage.get(:unsent, "{edit_prefix}{id}"))
}

// An edit never changes, so only the new ones are read. That keeps a run of removals cheap to hear.
fn unheard_among(ids: [Text]) -> List<Edit> {
  heard = Set.of(@stored_edits.map(it => it.id))
  ids.filter(id => not heard.has(id)).filter_map(read_edit)
}

fn update_edits(ids: [Text]) {
  still_stored = Set.of(ids)
  @stored_edits.retain(it => still_stored.has(it.id))
  @stored_edits.append(unheard_among(ids))
}

// A window doesn't hear of its own removals, so it has to forget these itself.
fn remove_edits(done: [Edit]) {
  if done.is_empty() { return }
  ids = Set.of(done.map(it => it.id))
  for id in ids { _ = Storage.set(:unsent, "{edit_prefix}{id}", none) }
  @stored_edits.retain(it => not ids.has(it.id))
  @unstored_edits.retain(it => not ids.has(it.id))
}

// Any save in `:unsent` copies the whole area, as this window has it, against a crash. The edit's
// copy may lack a take that was on its way here, so this saves something more once that has come.
action renew_spare_copy(id: Text) {
  restart if running

  await next_draw()
  await sleep(500ms)
  _ = Storage.set(:unsent, "prompter-latest-edit", id)
}
