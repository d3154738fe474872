import icons { Icon }
import ../state/drafts
import ../state/editor
import ../state/store
import ./house_menu { HouseMenu }

pub view TopBar() {
  <header class="top-bar">
    <img src="/icon.svg" alt="" width="40" height="40"/>
    <hgroup><h1>"Who Was Home When"</h1><p>{store.saved.name}</p></hgroup>
    <div class="row tools">
      <button
        class="ghost icon"
        aria-label="Undo"
        data-tip="Undo"
        disabled={not store.can_undo}
        on.click={store.undo_last()}
      >
        <Icon name={icons.undo_2}/>
      </button>
      <button
        class="ghost icon"
        aria-label="Redo"
        data-tip="Redo"
        disabled={not store.can_redo}
        on.click={store.redo_last()}
      >
        <Icon name={icons.redo_2}/>
      </button>
      <HouseMenu/>
    </div>
    <div class="row adders">
      <button on.click={editor.open(:newcomer)}><Icon name={icons.plus}/>"Housemate"</button>
      <button disabled={store.saved.people.is_empty()} on.click={add_trip()}>
        <Icon name={icons.plus}/>"Trip or guest"
      </button>
      <button class="primary" on.click={editor.open(:bill(drafts.new_bill()))}>
        <Icon name={icons.receipt}/>"Add bill"
      </button>
    </div>
  </header>
}

fn add_trip() {
  person = store.saved.people.first() else return
  editor.open(:stay(drafts.new_trip(person.id)))
}
