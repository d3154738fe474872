// What someone should know before they go on, if anything.
import ../state/editor
import ../state/store
import ../state/unreadable
import ./house_menu { save_unreadable }

pub view Notice() {
  if store.is_withheld {
    <p class="notice urgent" role="alert">
      <span>"Your latest changes aren’t stored, because they would replace another tab’s."</span>
      <button class="link" on.click={store.ask()}>"Choose which to keep"</button>
    </p>
  } else if store.has_failed {
    <p class="notice urgent" role="alert">
      "This browser couldn’t store your latest changes. Save the house to a file before you leave."
    </p>
  } else if not store.is_unreadable {
    <Welcome/>
  }
  if store.is_unreadable and unreadable.texts.last() is some(text) {
    <p class="notice" role="alert">
      <span>
        "The house that was saved in this browser can’t be read, so this is the example. If you saved it to a file, open that."
      </span>
      <button class="link" on.click={save_unreadable(text)}>"Save the unreadable text"</button>
    </p>
  }
}

view Welcome() {
  if store.saved.is_example {
    <p class="notice">
      <span>
        <strong>"This is an example house. "</strong>
        "Drag the edge of any bar, and watch everyone’s share follow."
      </span>
      <button class="link" on.click={editor.open(:new_house)}>"Start your own"</button>
    </p>
  } else if store.saved.people.is_empty() {
    <p class="notice">
      <span>
        <strong>"Who lives here? "</strong>
        "Add each housemate, then draw their trips and add your bills. It all stays in this browser."
      </span>
      <button class="link" on.click={editor.open(:newcomer)}>"Add the first housemate"</button>
    </p>
  }
}
