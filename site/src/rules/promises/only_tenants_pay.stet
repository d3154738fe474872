// No housemate is charged, on any kind of bill, for a day when they have no tenancy.
import ../daily { Terms }
import ../days { Day }
import ../house { Bill, House, Room }
import ../presence { Presence, has_stay }
import ../split { Charge, can_split, is_itemized, split, terms_for }
import ../stretches { Stretch, days_of, tells }
import ./due { due, due_for_room, rate_for }

part proofs/only_tenants_pay

// They owe nothing for the stretch that has such a day, before rounding or after. A share is just
// the sum of its figures.
pub proof fn only_tenants_are_charged(house: House, bill: Bill, at: Size, stretch: Size, day: Day) {
  require can_split(house, bill) and at < house.people.size
  require not has_stay(house, :tenancy, house.people[at].id, day)

  spec divided = split(house, bill)

  require stretch < divided.stretches.size and divided.stretches[stretch].span.has(day)

  claim divided.main.parts[stretch][at].value() == 0
  claim if divided.standing is some(standing) { standing.parts[stretch][at].value() == 0 }
  claim divided.shares[at].by_stretch[stretch] == 0

  days = divided.stretches[stretch]
  terms = terms_for(house, bill, days_of(house, bill))
  prove tells(days, house, bill.kind, bill.left_out, day)
  prove at < days.roll.size and not days.roll[at].is_tenant
  nothing_is_charged(divided.main, terms, divided.stretches, stretch, at)
  if divided.standing is some(standing) {
    nothing_is_charged(standing, terms.standing(), divided.stretches, stretch, at)
  }
}
