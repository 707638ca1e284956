// Bringing lessons in from files, backing a course up, and starting over.
import browser
import json { Json }
import widgets/dialog
import widgets/toasts
import ./attachments
import ./course
import ./rules/script { with_heading }
import ./rules/session { Session, upgraded }
import ./rules/settings { Settings }
import ./session_store
import ./timekeeper

data Backup { script: Text, cast: Text = "", settings: Settings, session: Session }
Backup is Json { is_saved = true }

live has_work =
  not session_store.log.takes.is_empty() or not (course.is_sample or course.text.is_blank())

pub fn back_up() {
  backup = Backup {
    script: course.text,
    cast: course.cast_text,
    settings: course.settings,
    session: session_store.session,
  }

  Files.download(File([json.encode(backup)], "course-backup.json"))
}

pub action start_over() {
  skip if running

  if not await may_erase("Start a new course?", "Erase and start") { return }
  attachments.drop_all()
  session_store.replace(Session(), timekeeper.now)
  course.set_text("")
  course.set_cast("")
}

pub action open(file: File) {
  queue if running

  name = Files.name(file)
  text = await Files.read_text(file)
    else return toasts.show("{name} isn’t plain UTF-8 text.", kind: :error)

  if name.lower_ascii().ends_with(".json") {
    await restore(name, text)
  } else {
    add_lessons(name, text)
  }
}

fn add_lessons(name: Str, text: Str) {
  lessons = with_heading(text, name.cut_last('.').0)
  earlier = if @has_work and not course.text.is_blank() { "{course.text.trim()}\n\n" } else { "" }
  course.set_text("{earlier}{lessons}\n")
  toasts.show("Added {name}.", kind: :success)
}

// The settings need no check, since any that fit their types can be typed in, and work.
fn read_backup(text: Str) -> Backup? {
  backup = try json.try_decode<Backup>(text)
  if backup.session.is_workable() { backup } else { none }
}

fn restore(name: Str, text: Str) {
  backup =
    read_backup(text) else return toasts.show("{name} isn’t a backup from this page.", kind: :error)

  if not await may_erase("Open this backup?", "Erase and open") { return }
  attachments.drop_all()
  session_store.replace(upgraded(backup.session), timekeeper.now)
  course.set_text(backup.script)
  course.set_cast(backup.cast)
  course.set_settings(backup.settings)
}

fn may_erase(question: Str, accept: Str) -> Bool {
  if not @has_work and course.cast_text.is_blank() { return true }
  takes = session_store.log.takes.size.with_noun("take", "takes")
  detail = "This erases the current script and the log of its {takes}."
  await dialog.confirm(question, detail: detail, accept: accept, is_destructive: true)
}
