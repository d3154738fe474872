// Puts a stretch of days into words.
import locale
import ../rules/house { BillKind, House, Id }
import ../rules/meter { Period, Units }
import ../rules/presence { Presence }
import ../rules/stretches { Stretch }
import ./wording { day_text }

// Who was there, as far as this kind of bill is concerned.
pub fn who_was_there(house: House, kind: BillKind, roll: [Presence]) -> Text {
  clauses = match kind {
    :rent =>
      house.rooms.map(room => clause(house, roll, it => it.rooms.has(room.id), "in {room.name}"))
    :standing => [clause(house, roll, it => it.is_tenant, "living here")]
    :usage => [
      clause(house, roll, it => it.is_home(), "home"),
      clause(house, roll, it => it.is_away, "away"),
    ] + guest_clauses(house, roll)
  }

  clauses.filter(it => not it.is_empty()).join(" · ")
}

fn clause(house: House, roll: [Presence], applies: fn(Presence) -> Bool, ending: Str) -> Text {
  var names = List<Text>()
  for i, presence in roll {
    if applies(presence) { names.push(house.people[i].name) }
  }

  if names.is_empty() { "" } else { "{locale.list(names)} {ending}" }
}

fn guest_clauses(house: House, roll: [Presence]) -> List<Text> {
  var clauses = List<Text>()
  for i, presence in roll {
    if presence.guests == 0 { continue }
    clauses.push("{house.people[i].name} has {Int(presence.guests).with_noun("guest", "guests")}")
  }

  clauses
}

pub fn who_is_left_out(house: House, left_out: [Id]) -> Text? {
  names = house.people.filter(it => left_out.has(it.id)).map(it => it.name)
  if names.is_empty() { return none }
  "{locale.list(names)} {if names.size == 1 { "is" } else { "are" }} left out."
}

pub fn units_used(period: Period) -> Text {
  (first, last) = (day_text(period.span.first), day_text(period.span.last))
  days = if period.span.length() == 1 { "on {first}" } else { "from {first} to {last}" }
  if period.used == 0 {
    return "Nothing was used {days}, so there’s no usage to pay."
  }

  units = Units.units(period.used)
  "{locale.number(units)} {if units == 1 { "unit was" } else { "units were" }} used {days}."
}

// The rule for an empty room or an empty house, if one was used. The roll doesn't show those who
// are left out, so then it can't be said that the house is empty.
pub fn rule_used(house: House, kind: BillKind, left_out: [Id], stretch: Stretch) -> Text? {
  roll = stretch.roll
  nobody = if left_out.is_empty() { "Nobody" } else { "Nobody who shares this bill" }
  if kind == :usage and roll.any(it => it.sleepers() > 0) { return none }
  if not roll.any(it => it.is_tenant) { return "{nobody} lives here, so the landlord is charged." }
  match kind {
    :rent => empty_room_rule(house, stretch)
    :standing => none
    :usage if left_out.is_empty() => "Nobody is home, so the tenants share this equally."
    :usage => "{nobody} is home, so those of them who live here pay equally."
  }
}

fn empty_room_rule(house: House, stretch: Stretch) -> Text? {
  empty = stretch.rooms.filter(room => not stretch.roll.any(it => it.rooms.has(room.id)))
  if empty.is_empty() { return none }
  (verb, rent) = if empty.size == 1 { ("is", "its rent") } else { ("are", "their rent") }
  outcome = match house.empty_room_rule {
    :tenants_pay => "the tenants share {rent} equally"
    :landlord_pays => "the landlord is charged {rent}"
  }

  "{locale.list(empty.map(room => room.name))} {verb} empty, so {outcome}."
}
