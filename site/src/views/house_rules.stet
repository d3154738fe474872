// The rules, in the words that housemates can hold each other to.
import ../rules/house { EmptyRoomRule }
import ../state/store

table wording_of(rule: EmptyRoomRule) -> Str {
  :tenants_pay   => "that day’s tenants, equally"
  :landlord_pays => "the landlord"
}

pub view HouseRules() {
  <section class="panel house-rules">
    <h2>"House rules"</h2>
    <p class="muted">
      "Each bill is spread evenly over its days, and then each day is divided like this. A usage bill can also have a standing part, another spread and meter readings."
    </p>
    <dl>
      <Rule title="Rent follows rooms held">
        "The rooms that count that day pay by size, and those who share a room split it equally. Being away changes nothing."
      </Rule>
      <Rule title="When a room counts">
        "Between its dates, and on any day when someone holds it. If no room counts, the day’s rent is the landlord’s."
      </Rule>
      <Rule title="Standing charges follow tenancy">
        "Everyone who has a room that day pays the same, home or away."
      </Rule>
      <Rule title="Usage follows nights at home">
        "Everyone who sleeps here that night counts once. A host pays for their guests, who count only on nights when the host has a tenancy, home or away."
      </Rule>
      <Rule title="A standing part">
        "It’s included in a usage bill’s amount, and divided as a standing charge for the same days. Only the rest is usage."
      </Rule>
      <Rule title="How usage is spread">
        "Every day costs the same, unless the bill says that every sleeper’s night costs the same. Then each night weighs as many as sleep here, guests included, and a night with nobody weighs one."
      </Rule>
      <Rule title="Meter readings">
        "A dated reading is taken in the morning, and starts a new period if it’s after the bill’s first day and no later than its last. Usage is divided among the periods by units used, and then spread within each."
      </Rule>
      <Rule title="Leaving someone out">
        "A standing or usage bill can leave housemates out. They pay nothing of it, standing part included, and they and their guests aren’t counted. The others divide it among themselves, and a day when none of those has a tenancy is the landlord’s."
      </Rule>
      <Rule title="Odd cents">
        "Shares are rounded down once for each bill, and the cents left over go to those who lost most by it. A standing part and the usage are each rounded as a bill of their own."
      </Rule>
      <Rule title="When a room is empty">
        <label>
          "Its rent is charged to"
          <select
            value={store.saved.empty_room_rule}
            on.change={store.apply(:set_empty_room_rule(value))}
          >
            for rule in EmptyRoomRule.all { <option value={rule.name}>{wording_of(rule)}</option> }
          </select>
        </label>
        "Changing this is a correction, so earlier rent changes too."
      </Rule>
      <Rule title="When nobody is home">
        "The fridge still runs, so the tenants share that night’s usage equally."
      </Rule>
      <Rule title="When nobody lives here">
        "The day is charged to the landlord, who gets a line of their own."
      </Rule>
    </dl>
  </section>
}

view Rule(title: Str, children: view()) {
  <div><dt>{title}</dt><dd>children()</dd></div>
}
