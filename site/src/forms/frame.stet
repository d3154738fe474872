// What every form is drawn in. A click outside doesn't close it, since it may be half filled.
import browser
import widgets/dialog
import widgets/toasts
import ../rules/house { Id, unsaved }
import ../state/editor

pub view Frame(
  title: Str,
  advice: Str,
  on.save,
  children: view(),
  more_buttons: view() = view() {},
) {
  <dialog.AlertDialog class="editor" aria-label={title} on.close={editor.close()}>
    <form on.submit={on.save()}>
      <h2>{title}</h2>
      children()
      <footer>
        if not advice.is_empty() { <p class="alert danger" role="alert">{advice}</p> }
        more_buttons()
        <button type="button" class="cancel" on.click={editor.close()}>"Cancel"</button>
        <button class="primary">"Save"</button>
      </footer>
    </form>
  </dialog.AlertDialog>
}

// Refuses an entry that can't be read, as Save does. Any other button that uses the entries has to
// ask this first, or it would take such an entry for a blank.
pub fn check_fields() -> Bool {
  form = document.query_selector(".editor form")?.as<HTMLFormElement>() else panic("a form is open")
  form.report_validity()
}

pub view DeleteButton(item: Id) {
  fn delete() {
    if editor.submit(:remove(item)) { toasts.show("Deleted. Undo brings it back.") }
  }

  if item != unsaved {
    <button type="button" class="ghost danger" on.click={delete()}>"Delete"</button>
  }
}
