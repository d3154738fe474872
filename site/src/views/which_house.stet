// Asked when storing this tab's house would replace one that it has never shown.
import widgets/dialog
import ../state/store

const question = "Which house do you want to keep?"

// This isn't `dialog.confirm`, where Escape would count as one of the two answers.
pub view WhichHouse() {
  if not store.is_asking { return }

  <dialog.AlertDialog class="which-house" aria-label={question} on.close={store.decide_later()}>
    <h2>{question}</h2>
    <p>
      "This tab has changes that couldn’t be stored, and another tab has saved its own since. "
      "Keeping one house loses the changes in the other."
    </p>
    <footer>
      <button type="button" class="ghost" on.click={store.decide_later()}>"Decide later"</button>
      <button type="button" on.click={store.keep_other_tabs()}>"Keep the other tab’s"</button>
      <button type="button" on.click={store.keep_this_tabs()}>"Keep this tab’s"</button>
    </footer>
  </dialog.AlertDialog>
}
