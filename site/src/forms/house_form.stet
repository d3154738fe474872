import ../rules/entries { entered_name }
import ../rules/house { Currency, House }
import ../state/editor
import ../state/store
import ../state/viewport
import ./frame { Frame }

// Names this house, or a new one that takes its place.
pub view HouseForm(is_new: Bool) {
  var name: Text = if is_new { "" } else { store.saved.name }
  var currency = store.saved.currency

  fn save() {
    if is_new {
      house = House { ..House(entered_name(@name)), currency: @currency }
      if editor.submit(:replace(house)) { viewport.go_to(store.today) }
    } else {
      editor.submit(:set_details(entered_name(@name), @currency))
    }
  }

  <Frame title={if is_new { "Start a new house" } else { "Name and currency" }} save={save}>
    <div class="pair">
      <label>"House name" <input autofocus value={edit @name}/></label>
      <label>
        "Currency"
        <select value={edit @currency}>
          for choice in Currency.all { <option value={choice.name}>{choice.code()}</option> }
        </select>
      </label>
    </div>
    if is_new and store.has_own_work {
      <p class="alert warning">
        "This replaces {store.saved.name}. To keep that, save it to a file first."
      </p>
    }
  </Frame>
}
