import locale
import widgets/dialog
import ../rules/entries { Mistake, entered_name }
import ../rules/house { Room, RoomSize, unsaved }
import ../state/editor
import ../state/store
import ./frame { Frame }

pub view RoomForm(room: Room) {
  var name = room.name
  var size: RoomSize? = room.size
  var advice = ""
  live others = store.saved.rooms.filter(it => it.id != room.id)

  fn save() {
    entered = Room {
      ..room,
      name: entered_name(@name, taken: @others.map(it => it.name)),
      size: @size else fail Mistake { advice: "Enter a size." },
    }

    editor.submit(:put_room(entered))
  }

  <Frame
    title={if room.id == unsaved { "Add a room" } else { "Edit room" }}
    advice={@advice}
    on.save={save() catch mistake { @advice = mistake.advice }}
  >
    view more_buttons() {
      if room.id != unsaved {
        <button type="button" class="ghost danger" on.click={await remove(room)}>"Remove…"</button>
      }
    }
    <div class="pair">
      <label>"Name" <input autofocus value={edit @name}/></label>
      <label>"Size" <input inputmode="numeric" value={edit @size}/></label>
    </div>
    <p class="muted">
      "Rooms share the rent in proportion to their sizes, which can be floor areas or the rents that you’ve agreed."
    </p>
    if @size is some(size) {
      fraction = F64(size) / F64(size + @others.sum(it => it.size))
      <p role="status">
        "This room takes {locale.percent(fraction, max_decimals: 1)} of every rent bill, past and future."
      </p>
    }
  </Frame>
}

fn remove(room: Room) {
  detail = "Its tenancies go too, and every bill is divided again without them."
  if await dialog.confirm(
    "Remove {room.name}?",
    detail: detail,
    accept: "Remove",
    is_destructive: true,
  ) {
    editor.submit(:remove(room.id))
  }
}
