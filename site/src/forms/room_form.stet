import editing { Draft }
import time { Date }
import ../rules/days { Span, date_of, earliest_day }
import ../rules/entries { Mistake, entered_name, entered_room_span }
import ../rules/house { Room, RoomSize, unsaved }
import ../rules/presence { rooms_on }
import ../state/editor
import ../state/store
import ../views/wording { day_text, rent_percent }
import ./fields { DateField, SizeField }
import ./frame { Frame, RemoveButton }

const removal_warning = "Its tenancies go too, and every bill is divided again without them. "
  + "If it’s no longer in use, give it a last day instead."

pub view RoomForm(room: Room) {
  var name = room.name
  var size = Draft<RoomSize?>.of(room.size)
  var first =
    Draft<Date?>.of(if room.span.first == earliest_day { none } else { date_of(room.span.first) })
  var last = Draft<Date?>.of(if room.span.is_open() { none } else { date_of(room.span.last) })
  live others = store.saved.rooms.filter(it => it.id != room.id)
  live dates: Span? = some(entered_room_span(@first.value(), @last.value())) catch _ { none }

  fn save() {
    entered = Room {
      id: room.id,
      name: entered_name(@name, taken: @others.map(it => it.name)),
      size: @size.value() else fail Mistake { advice: "Enter a size." },
      span: entered_room_span(@first.value(), @last.value()),
    }

    editor.submit(:put_room(entered))
  }

  <Frame title={if room.id == unsaved { "Add a room" } else { "Edit room" }} save={save}>
    view more_buttons() {
      <RemoveButton item={room.id} name={room.name} warning={removal_warning}/>
    }
    <div class="pair">
      <label>"Name" <input autofocus value={edit @name}/></label>
      <SizeField size={edit @size}/>
    </div>
    <p class="muted">
      "Rooms share the rent in proportion to their sizes, which can be floor areas or the rents that you’ve agreed. "
      "Changing a size is a correction, so earlier rent changes too."
    </p>
    <div class="pair">
      <DateField label="First day" date={edit @first}/>
      <DateField label="Last day" date={edit @last}/>
    </div>
    <p class="muted">
      "The room counts between these days, and whenever someone holds it. Leave either blank for no limit."
    </p>
    if @size.value() is some(size) and @dates is some(span) {
      <p role="status">{part_of_rent(Room { ..room, size, span }, @others)}</p>
    }
  </Frame>
}

// Once any room has dates, a percentage is for one day: the nearest to today between this room's.
fn part_of_rent(room: Room, others: [Room]) -> Text {
  day = store.today.clamp(room.span.first, room.span.last)
  percent = rent_percent(room, rooms_on(store.saved, day).filter(it => it.id != room.id) + [room])
  if room.has_dates() or others.any(it => it.has_dates()) {
    "This room takes {percent} of the rent on {day_text(day)}."
  } else {
    "This room takes {percent} of every rent bill, past and future."
  }
}
