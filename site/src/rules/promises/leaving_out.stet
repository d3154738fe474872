// What leaving a housemate out of a bill does, to them and to the others.
import ../days { Day }
import ../house { Bill, House }
import ../presence { describes, has_stay, roll_call, stays_on }
import ../split { can_split, split, terms_for }
import ../stretches { days_of, periods_are_the_same, tells }
import ./only_tenants_pay { nothing_is_charged }

part proofs/leaving_out

// They pay nothing, not even an odd cent, of either part or for any stretch.
pub proof fn whoever_is_left_out_pays_nothing(house: House, bill: Bill, at: Size) {
  require can_split(house, bill) and at < house.people.size
  require bill.left_out.has(house.people[at].id)

  spec divided = split(house, bill)
  claim divided.cents()[at] == 0
  claim every cents in divided.shares[at].by_stretch { cents == 0 }

  terms = terms_for(house, bill, days_of(house, bill))
  prove every i, it in divided.stretches { divided.shares[at].by_stretch[i] == 0 } by {
    prove tells(it, house, bill.kind, bill.left_out, it.span.first)
    prove at < it.roll.size and not it.roll[at].is_tenant
    nothing_is_charged(divided.main, terms, divided.stretches, i, at)
    if divided.standing is some(standing) {
      nothing_is_charged(standing, terms.standing(), divided.stretches, i, at)
    }
  }
}

// Everyone else is counted on each day just as their own stays say. So a bill that leaves nobody
// out goes by the whole house, as bills always did.
pub proof fn everyone_else_is_counted(house: House, bill: Bill, at: Size, day: Size) {
  require can_split(house, bill) and at < house.people.size and day < bill.span.length()
  require not bill.left_out.has(house.people[at].id)

  spec it = days_of(house, bill)[day]
  claim describes(it.roll[at], house, bill.kind, house.people[at].id, it.span.first)
}

// The shares are those of a bill for everyone, in a house where those who are left out never had a
// tenancy, a trip or a guest.
pub proof fn the_others_divide_it_alone(house: House, bill: Bill, without: House, plain: Bill) {
  require identical(without, House { ..house, stays: without.stays })
  require identical(without.stays, house.stays.filter(it => not bill.left_out.has(it.person)))
  require identical(plain, Bill { ..bill, left_out: [] }) and bill.kind != :rent
  require can_split(house, bill) and can_split(without, plain)
  claim split(house, bill).cents() == split(without, plain).cents()

  (days, plain_days) = (days_of(house, bill), days_of(without, plain))
  periods_are_the_same(house, bill, without, plain)
  prove every i in 0..days.size { identical(days[i], plain_days[i]) } by {
    roll_is_as_without_them(house, without, bill, days[i].span.first)
  }

  prove identical(days, plain_days)
}
