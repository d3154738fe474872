// The forms for moving someone in, and for changing or removing a housemate.
import editing { Draft }
import locale
import time { Date }
import ../rules/days { date_of }
import ../rules/entries { Mistake, entered_housemate_name, entered_span }
import ../rules/house { Color, Id, Person, Room, color_count, unsaved }
import ../rules/own_rooms { rooms_removed_with }
import ../state/drafts
import ../state/editor
import ../state/store
import ../state/viewport
import ./fields { DateField }
import ./frame { Frame, RemoveButton }

const color_names: List<Text> = [
  "Coral", "Teal", "Gold", "Indigo", "Pink", "Green", "Blue", "Tan", "Violet", "Red",
]

pub view NewcomerForm() {
  var name = ""
  var room = drafts.room_for_newcomer(drafts.newcomer_first_day())
  var has_chosen_room = false
  var first = Draft<Date?>.of(date_of(drafts.newcomer_first_day()))
  var last = Draft<Date?>.of(none)

  // The room that was suggested may be outside its dates on another first day.
  task suggest_again {
    run while not @has_chosen_room
    restart on @first.value()

    if @first.value() is some(date) { @room = drafts.room_for_newcomer(date.day_number()) }
  }

  fn save() {
    person = Person {
      id: unsaved,
      name: entered_housemate_name(@name, other_names(unsaved)),
      color: least_used_color(),
    }

    span = entered_span(@first.value(), @last.value(), may_be_open: true)
    if editor.submit(:move_in(person, chosen_or_new_room(person, @room), span)) {
      viewport.bring_into_view(span)
    }
  }

  <Frame title="Add a housemate" save={save}>
    <div class="pair">
      <label>"Name" <input autofocus value={edit @name}/></label>
      <label>
        "Room"
        <select value={edit @room} on.change={@has_chosen_room = true}>
          <option value="">"A new room"</option>
          for choice in store.saved.rooms { <option value={choice.id}>{choice.name}</option> }
        </select>
      </label>
      <DateField label="First day" date={edit @first}/>
      <DateField label="Last day, if any" date={edit @last}/>
    </div>
    if @room is none and store.saved.has_rent() {
      <p class="alert warning">
        "A new room takes a part of the rent from their first day on. "
        "If they leave, it counts as empty until you give it a last day."
      </p>
    }
  </Frame>
}

pub view PersonForm(person: Person) {
  var name = person.name
  var color = person.color

  fn save() {
    editor.submit(:put_person(Person {
      id: person.id,
      name: entered_housemate_name(@name, other_names(person.id)),
      color: @color,
    }))
  }

  <Frame title="Edit housemate" save={save}>
    view more_buttons() {
      <RemoveButton item={person.id} name={person.name} warning={removal_warning(person)}/>
    }
    <label>"Name" <input autofocus value={edit @name}/></label>
    <div class="row swatches" role="group" aria-label="Color">
      for choice in 0..color_count {
        <button
          type="button"
          class="plain band color-{choice}"
          aria-label={color_names[choice]}
          aria-pressed={choice == @color}
          on.click={@color = choice}
        ></button>
      }
    </div>
  </Frame>
}

fn removal_warning(person: Person) -> Text {
  "Their spans and repayments go too, and every bill is divided as if they’d never lived here. "
    + own_rooms_warning(person)
    + "If they’re moving out, end their tenancy instead."
}

fn own_rooms_warning(person: Person) -> Text {
  match rooms_removed_with(store.saved, person.id).map(it => it.name) {
    [] => ""
    [name] => "Their own room, {name}, is removed with them. "
    names => "Their own rooms, {locale.list(names)}, are removed with them. "
  }
}

fn other_names(id: Id) -> List<Text> {
  store.saved.people.filter(it => it.id != id).map(it => it.name)
}

fn least_used_color() -> Color {
  colors = List.filled_by(color_count, i => Color(i))
  colors.min_by(color => store.saved.people.count(it => it.color == color)) else 0
}

fn chosen_or_new_room(person: Person, chosen: Id?) -> Room {
  id = chosen else return store.saved.typical_room("{person.name}’s room")
  store.saved.room(id) else fail Mistake { advice: "That room has been removed. Choose another." }
}
