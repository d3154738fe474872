// No housemate is charged, on any kind of bill, for a day when they have no tenancy.
import ./days { Day }
import ./fairness { can_split }
import ./house { Bill, House }
import ./presence { has_stay }
import ./split { split }

// They owe nothing for the stretch that has such a day, before rounding or after. A share is just
// the sum of its figures.
pub proof fn only_tenants_are_charged(house: House, bill: Bill, at: Size, stretch: Size, day: Day) {
  require can_split(house, bill) and at < house.people.size
  require not has_stay(house, :tenancy, house.people[at].id, day)

  spec divided = split(house, bill)

  require stretch < divided.stretches.size and divided.stretches[stretch].span.has(day)

  claim divided.parts[stretch][at].value() == 0
  claim divided.shares[at].by_stretch[stretch] == 0
}
