// The edits that are waiting for the booth's next save. Each has a key of its own in the browser's
// storage, so no window can save over another's.
import json
import widgets/toasts
import ./rules/edits { Edit }

pub const prefix = "prompter-edit-"

var saved = read_all()

// These didn't fit in the storage, and last as long as the window.
var unsaved: List<Edit> = []

// The edits that this window has heard of.
pub live all = @saved + @unsaved

fn read_all() -> List<Edit> {
  keys = Storage.keys(:unsent).filter(key => key.starts_with(prefix))
  keys.filter_map(key => json.try_decode<Edit>(try Storage.get(:unsent, key)))
}

pub fn read_again() { @saved = read_all() }

pub fn unheard() -> List<Edit> {
  heard = Set.of(@saved.map(it => it.id))
  read_all().filter(it => not heard.has(it.id))
}

pub fn add(take added: Edit) {
  if Storage.set(:unsent, "{prefix}{added.id}", json.encode(added)) {
    renew_spare_copy(added.id)
    @saved.push(added)
  } else {
    message = "That change couldn’t be saved in this browser. Back up before you close this window."
    toasts.show(message, kind: :error, duration: 10s)
    @unsaved.push(added)
  }
}

// Any save in `:unsent` copies the whole area, as this window has it, against a crash. The edit's
// copy may lack a take that was on its way here, so this saves something more once that has come.
action renew_spare_copy(id: Text) {
  restart if running

  await next_draw()
  await sleep(500ms)
  _ = Storage.set(:unsent, "prompter-latest-edit", id)
}

pub fn remove(done: [Edit]) {
  for it in done { _ = Storage.set(:unsent, "{prefix}{it.id}", none) }
}
