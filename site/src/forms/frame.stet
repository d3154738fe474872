// What every form is drawn in. A click outside doesn't close it, since it may be half filled.
import browser
import widgets/dialog
import widgets/toasts
import ../rules/entries { Mistake }
import ../rules/house { Id, unsaved }
import ../state/editor

// If `save` fails, the form stays open and shows the mistake's advice.
pub view Frame(
  title: Str,
  save: later nonblocking fn() fails Mistake,
  children: view(),
  more_buttons: view() = view() {},
) {
  <dialog.AlertDialog class="editor" aria-label={title} on.close={editor.close()}>
    <form on.submit={attempt(save)}>
      <h2>{title}</h2>
      children()
      <footer>
        if not editor.advice.is_empty() { <p class="alert danger" role="alert">{editor.advice}</p> }
        more_buttons()
        <button type="button" class="cancel" on.click={editor.close()}>"Cancel"</button>
        <button class="primary">"Save"</button>
      </footer>
    </form>
  </dialog.AlertDialog>
}

// Any other button that uses the entries has to be one of these. Like Save, it refuses an entry
// that can't be read, which `send` would take for a blank.
pub view SendButton(label: Str, send: later nonblocking fn() fails Mistake) {
  <button type="button" class="ghost" on.click={if check_fields() { attempt(send) }}>
    {label}
  </button>
}

fn attempt(send: fn() fails Mistake) {
  send() catch mistake { editor.refuse(mistake.advice) }
}

fn check_fields() -> Bool {
  form = document.query_selector(".editor form")?.as<HTMLFormElement>() else panic("a form is open")
  form.report_validity()
}

pub view DeleteButton(item: Id) {
  fn delete() {
    if editor.submit(:remove(item)) { toasts.show("Deleted. Undo brings it back.") }
  }

  if item != unsaved {
    <button type="button" class="ghost danger" on.click={delete()}>"Delete"</button>
  }
}

// A housemate or a room takes other things with it, so this asks first. `warning` says what goes.
pub view RemoveButton(item: Id, name: Str, warning: Str) {
  fn remove() {
    if await dialog.confirm(
      "Remove {name}?",
      detail: warning,
      accept: "Remove",
      is_destructive: true,
    ) {
      editor.submit(:remove(item))
    }
  }

  if item != unsaved {
    <button type="button" class="ghost danger" on.click={await remove()}>"Remove…"</button>
  }
}
