// The part of a bill's form that says who shares it. The ticks are folded away unless someone is
// left out, so a bill for everyone takes one line however many have lived here.
import ../rules/house { Id }
import ../state/store

pub view SharedBy(edit left_out: List<Id>) {
  var starts_open = not @left_out.is_empty()
  live people = store.saved.people
  live sharers = @people.count(person => not @left_out.has(person.id))

  fn set_shares(person: Id, shares: Bool) {
    @left_out.retain(id => id != person)
    if not shares { @left_out.push(person) }
  }

  if @people.is_empty() { return }

  <details class="options" open={@starts_open}>
    <summary>
      "Shared by {if @sharers == @people.size { "everyone" } else { "{@sharers} of {@people.size}" }}"
    </summary>
    <div class="stack">
      <div class="ticks" role="group" aria-label="Shared by">
        for person in @people {
          <label>
            <input
              type="checkbox"
              checked={not @left_out.has(person.id)}
              on.change={set_shares(person.id, checked)}
            />
            {person.name}
          </label>
        }
      </div>
      if @sharers == 0 {
        <p class="alert warning" role="status">"With nobody ticked, the landlord is charged."</p>
      }
    </div>
  </details>
}
