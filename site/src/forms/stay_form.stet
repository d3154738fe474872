// The forms for a tenancy, a trip or a guest.
import editing { Draft }
import time { Date }
import ../rules/days { Span, date_of }
import ../rules/entries { Mistake, entered_day, entered_span }
import ../rules/house { Id, Stay, StayKind, unsaved }
import ../rules/own_rooms { room_moved_by }
import ../rules/presence { days_without_tenancy }
import ../state/drafts { StayDraft }
import ../state/editor
import ../state/store
import ../state/viewport
import ../views/wording { day_text, person_name, span_text }
import ./fields { DateField }
import ./frame { DeleteButton, Frame, SendButton }

table explanation(kind: StayKind) -> Str {
  :tenancy => "Rent and standing charges follow these days. Leave the last day blank if there isn’t one yet."
  :trip    => "Nights away lower usage, and never rent. The last night is the one before coming home."
  :guest   => "While the host has a tenancy, each night counts toward their usage, as one more person at home."
}

pub view StayForm(draft: StayDraft) {
  var kind = draft.kind
  var person = draft.person
  var room = draft.room
  var label = draft.label
  var first = Draft<Date?>.of(date_of(draft.span.first))
  var last = Draft<Date?>.of(
    if draft.kind == :tenancy and draft.span.is_open() { none } else { date_of(draft.span.last) }
  )

  live is_tenancy = @kind == :tenancy
  live unit = if @is_tenancy { "day" } else { "night" }
  live nights: Span? = some(entered_span(@first.value(), @last.value())) catch _ { none }
  live edited: Stay? = some(entered()) catch _ { none }

  fn entered() -> Stay {
    span = entered_span(@first.value(), @last.value(), may_be_open: @is_tenancy)
    if @is_tenancy {
      Stay { id: draft.id, kind: @kind, person: @person, span, room: chosen_room(@room) }
    } else {
      Stay { id: draft.id, kind: @kind, person: @person, span, label: @label.trim() }
    }
  }

  fn save() {
    saved = entered()
    if editor.submit(:put_stay(saved)) { viewport.bring_into_view(saved.span) }
  }

  fn change_rooms() { editor.open(:room_change(entered())) }

  <Frame title="{if draft.id == unsaved { "Add a" } else { "Edit" }} {@kind.name}" save={save}>
    view more_buttons() {
      <DeleteButton item={draft.id}/>
      if draft.id != unsaved and @is_tenancy {
        <SendButton label="Change rooms…" send={change_rooms}/>
      }
    }
    <div class="segmented" role="group" aria-label="Kind">
      for choice in StayKind.all {
        <button type="button" aria-pressed={choice == @kind} on.click={@kind = choice}>
          {choice.title}
        </button>
      }
    </div>
    <div class="pair">
      <label>
        if @kind == :guest { "Host" } else { "Who" }
        <select value={edit @person}>
          for housemate in store.saved.people {
            <option value={housemate.id}>{housemate.name}</option>
          }
        </select>
      </label>
      if @is_tenancy {
        <RoomField label="Room" room={edit @room}/>
      } else {
        <label>
          if @kind == :guest { "Guest’s name" } else { "Where to" }
          <input autofocus placeholder="Optional" value={edit @label}/>
        </label>
      }
      <DateField label="First {@unit}" date={edit @first}/>
      <DateField label="Last {@unit}" date={edit @last}/>
    </div>
    <p class="muted">{explanation(@kind)}</p>
    if @edited is some(tenancy) { <MovedRoom tenancy={tenancy}/> }
    if @kind == :guest and @nights is some(nights) {
      <UncountedNights host={@person} nights={nights}/>
    }
  </Frame>
}

view MovedRoom(tenancy: Stay) {
  room = room_moved_by(store.saved, tenancy) else return

  <p class="alert warning" role="status">
    "The first day of {room.name} moves too, to {day_text(room.span.first)}."
    if store.saved.room(room.id)?.span.last != room.span.last {
      " So does its last day, which would be earlier."
    }
  </p>
}

view UncountedNights(host: Id, nights: Span) {
  count = days_without_tenancy(store.saved, host, nights)

  if count > 0 {
    <p class="alert warning" role="status">
      "{count.with_noun("night isn’t", "nights aren’t")} counted, because {person_name(host)} has no tenancy then."
    </p>
  }
}

pub view RoomChangeForm(tenancy: Stay) {
  var room: Id? = none
  var date = Draft<Date?>.of(date_of(drafts.room_change_day()))

  fn save() {
    day = entered_day(@date.value())
    if not tenancy.span.first < day <= tenancy.span.last {
      fail Mistake {
        advice: "Choose a day of this tenancy ({span_text(tenancy.span)}), after its first.",
      }
    }

    editor.submit(:change_rooms(tenancy, chosen_room(@room), day))
  }

  <Frame title="{person_name(tenancy.person)} changes rooms" save={save}>
    <div class="pair">
      <RoomField label="New room" room={edit @room}/>
      <DateField label="First day there" date={edit @date}/>
    </div>
    <p class="muted">"The old room is given up the day before."</p>
  </Frame>
}

view RoomField(label: Str, edit room: Id?) {
  <label>
    {label}
    <select value={edit @room}>
      <option value="">"Choose…"</option>
      for choice in store.saved.rooms { <option value={choice.id}>{choice.name}</option> }
    </select>
  </label>
}

fn chosen_room(room: Id?) -> Id { room else fail Mistake { advice: "Choose a room." } }
