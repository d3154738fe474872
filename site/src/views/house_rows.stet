// Rows that follow from the housemates' spans: who sleeps here each night, and who holds each room.
import ../rules/house { Room }
import ../rules/presence { rooms_on }
import ../rules/stretches { Stretch, stretches_of }
import ../state/editor
import ../state/ledger
import ../state/store
import ../state/viewport
import ./bar { Placed }
import ./payers { Bands }
import ./wording { day_text, rent_percent, span_text }

live nights = stretches_of(ledger.house, :usage, viewport.days)
live lettings = stretches_of(ledger.house, :rent, viewport.days)

// The rooms' percentages are for one day, as near to today as the calendar shows.
live percent_day = viewport.nearest_in_view(store.today)
live counted = rooms_on(ledger.house, @percent_day)
live has_dated_rooms = ledger.house.rooms.any(room => room.has_dates())

pub view HouseRows() {
  <h3 class="group-title">
    "The house "
    if @has_dated_rooms {
      <small>"with each room’s part of the rent on {day_text(@percent_day)}"</small>
    }
  </h3>
  <SleepersRow/>
  for room in ledger.house.rooms { <RoomRow room={room}/> }
}

fn sleepers(stretch: Stretch) -> List<Size> { stretch.roll.map(it => it.sleepers()) }

view SleepersRow() {
  live most = @nights.map(stretch => sleepers(stretch).sum()).max() else 0

  <div class="calendar-row sleepers">
    <div class="row-label"><span class="name">"Sleeping here"</span></div>
    <div class="track">
      for i, stretch in @nights key i {
        count = sleepers(stretch).sum()
        description =
          "{if count == 0 { "Nobody" } else { "{count}" }} sleeping here, {span_text(stretch.span)}"
        <Placed
          span={stretch.span}
          frame={viewport.days}
          role="img"
          aria-label={description}
          data-tip={description}
        >
          if count == 0 {
            <span class="vacant"><span>"nobody"</span></span>
          } else {
            <span class="heads" style.height="{100 * count / @most}%">
              <Bands weights={sleepers(stretch)}/>
            </span>
          }
        </Placed>
      }
    </div>
  </div>
}

view RoomRow(room: Room) {
  live which_day: Text = if @has_dated_rooms { " on {day_text(@percent_day)}" } else { "" }

  <div class="calendar-row room" role="group" aria-label={room.name}>
    <div class="row-label">
      <button class="plain name" aria-label="Edit {room.name}" on.click={editor.open(:room(room))}>
        {room.name}
      </button>
      <small data-tip="Its part of the rent{@which_day}">{rent_percent(room, @counted)}</small>
    </div>
    <div class="track">
      for i, stretch in @lettings key i {
        if not stretch.rooms.has(room) { continue }
        holders = stretch.roll.map(it => Size(if it.rooms.has(room.id) { 1 } else { 0 }))
        <Placed span={stretch.span} frame={viewport.days}>
          if holders.sum() == 0 {
            <span class="vacant"><span>"empty"</span></span>
          } else {
            <span class="holders"><Bands weights={holders}/></span>
          }
        </Placed>
      }
    </div>
  </div>
}
