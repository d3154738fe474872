// A row for each housemate, with their tenancies above their trips and guests.
import icons { Icon }
import ../rules/house { Id, Person }
import ../rules/lanes { lane_count, lanes_for }
import ../state/drafts
import ../state/editor
import ../state/ledger
import ../state/store
import ../state/viewport
import ./bar { Bar, Placed }
import ./track { Track }
import ./wording { money, stay_text, stay_title }

pub view HousemateRows() {
  <h3 class="group-title">"Housemates " <small>"and their shares of the bills in view"</small></h3>
  for payer, person in store.saved.people {
    if not is_long_gone(person, payer) { <HousemateRow person={person} payer={payer}/> }
  }
}

// Those who left before these months, and have no share of their bills, would only be in the way.
fn is_long_gone(person: Person, payer: Size) -> Bool {
  last_day = store.saved.stays.filter(it => it.person == person.id).map(it => it.span.last).max()
  last_day is some(day) and day < viewport.days.first and ledger.saved_cents_in_view(payer) == 0
}

view HousemateRow(person: Person, payer: Size) {
  // Lanes go by what's saved, so that nothing jumps to another while a bar is dragged.
  live stays = store.saved.stays.filter(it => it.person == person.id and viewport.shows(it.span))
  live tenancies = @stays.filter(it => it.kind == :tenancy)
  live others = @stays.filter(it => it.kind != :tenancy)
  live upper = lanes_for(@tenancies.map(it => it.span))
  live lower = lanes_for(@others.map(it => it.span))

  <div class="calendar-row housemate color-{person.color}" role="group" aria-label={person.name}>
    <div class="row-label">
      <button
        class="plain name dotted"
        aria-label="Edit {person.name}"
        on.click={editor.open(:person(person))}
      >
        {person.name}
      </button>
      <Total payer={payer}/>
    </div>
    <Track
      row={:housemate(person.id)}
      lanes={lane_count(@upper) + lane_count(@lower)}
      on.draw={editor.open(:stay(drafts.drawn_stay(person.id, value)))}
    >
      for i, stay in @tenancies { <StayBar id={stay.id} lane={@upper[i]}/> }
      for i, stay in @others {
        <StayBar id={stay.id} lane={lane_count(@upper) + @lower[i]}/>
      }
    </Track>
  </div>
}

view Total(payer: Size) {
  live difference = ledger.cents_in_view(payer) - ledger.saved_cents_in_view(payer)

  <span class="figures">
    <span class="total">{money(ledger.cents_in_view(payer))}</span>
    if @difference > 0 {
      <span class="difference danger">"+{money(@difference)}"</span>
    }
    if @difference < 0 {
      <span class="difference success">"−{money(-@difference)}"</span>
    }
  </span>
}

view StayBar(id: Id, lane: Int) {
  stay = ledger.house.stay(id) else return

  <Bar
    item={id}
    name={stay_text(stay)}
    span={stay.span}
    lane={lane}
    class={stay.kind.name}
    on.pick={editor.open(:stay(drafts.of_stay(stay)))}
  >
    <span class="bar-title">
      match stay.kind {
        :tenancy => <Icon name={icons.key_round}/>
        :trip => <Icon name={icons.plane}/>
        :guest => <Icon name={icons.user_plus}/>
      }
      <span>{stay_title(stay)}</span>
    </span>
  </Bar>
}
