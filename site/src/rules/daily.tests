import ./helpers {
  ana, ben, cy, day, everyone, guest, house_with, large, medium, small, tenancy, trip,
}
import ./house { Stay }
import ./presence { roll_call }

// What Ana, Ben, Cy and the landlord are charged for April 1, in percent.
fn percents(kind: BillKind, stays: [Stay], rule: EmptyRoomRule = :tenants_pay) -> List<Int> {
  house = house_with(stays)
  terms = Terms { kind, rule, unit: nat(600) }
  parts = charge_day(terms, house.rooms, roll_call(house, kind, day("04-01")))
  parts.map(part => Int(part.to_u64() else panic("too large")) * 100 / 600)
}

test "rent follows the rooms held" {
  expect percents(:rent, everyone()) == [50, 30, 20, 0]
  couple = [tenancy(ana, large), tenancy(ben, large), tenancy(cy, medium), tenancy(cy, small)]
  expect percents(:rent, couple) == [25, 25, 50, 0]
}

test "an empty room goes by the house's rule" {
  stays = [tenancy(ana, large), tenancy(ben, medium)]
  expect percents(:rent, stays) == [60, 40, 0, 0]
  expect percents(:rent, stays, rule: :landlord_pays) == [50, 30, 0, 20]
}

test "a standing charge is equal for every tenant, whatever their rooms, trips or guests" {
  rooms = [tenancy(ana, large), tenancy(ana, medium), tenancy(cy, small)]
  expect percents(:standing, rooms + [trip(cy, "04-01", "04-01"), guest(ana, "04-01", "04-01")])
    == [50, 0, 50, 0]
}

test "usage follows those who sleep here" {
  expect percents(:usage, everyone() + [guest(ben, "04-01", "04-01")]) == [25, 50, 25, 0]
  expect percents(:usage, everyone() + [trip(ben, "04-01", "04-01")]) == [50, 0, 50, 0]
}

test "the tenants share a night when nobody is home" {
  away = [trip(ana, "04-01", "04-01"), trip(cy, "04-01", "04-01")]
  expect percents(:usage, [tenancy(ana, large), tenancy(cy, small)] + away) == [50, 0, 50, 0]
}

test "the landlord is charged for a day when nobody lives here" {
  expect percents(each(BillKind.rent, BillKind.standing, BillKind.usage), []) == [0, 0, 0, 100]
  terms = Terms { kind: :rent, rule: :tenants_pay, unit: unit_for(3) }
  expect charge_day(terms, [], []) == [terms.unit]
}
