import ../helpers { ana, april_bill, ben, cy, everyone, guest, house_with, large, tenancy, trip }
import ../house { Amount, Money }
import ../sketches { HouseSketch, Offset, UtilitySketch, around_april }

test "in any house, a trip changes no figure of rent or standing charges, and never raises usage" (
  sketch: HouseSketch,
  traveler: u8,
  from: Offset,
  to: Offset,
  amount: Amount,
) {
  before = sketch.house()
  if before.people.is_empty() { return }
  at = traveler % before.people.size
  journey = Stay {
    id: 1999,
    kind: :trip,
    person: before.people[at].id,
    span: around_april(from, to),
  }

  after = House { ..before, stays: before.stays + [journey] }
  for kind in [BillKind.rent, :standing] {
    expect split(after, april_bill(kind, amount)) == split(before, april_bill(kind, amount))
  }

  usage = april_bill(:usage, amount)
  expect split(after, usage).cents()[at] <= split(before, usage).cents()[at]
}

test "on any utility bill, a trip never raises a share, and changes nobody's standing part" (
  sketch: HouseSketch,
  utility: UtilitySketch,
  from: Offset,
  to: Offset,
) {
  (before, bill) = (sketch.house(), utility.bill())
  for at, person in before.people {
    journey = Stay { id: 1999, kind: :trip, person: person.id, span: around_april(from, to) }
    (was, now) =
      (split(before, bill), split(House { ..before, stays: before.stays + [journey] }, bill))
    expect now.cents()[at] <= was.cents()[at]
    expect now.standing?.cents() == was.standing?.cents()
  }
}

// A few cents are all rounding, which is where a trip could cost something.
test "by sleepers, each further night away costs no more, even on a bill of a few cents" {
  stays = everyone() + [trip(ben, "04-05", "04-20"), trip(cy, "04-15", "04-25")]
  bill = Bill { ..april_bill(:usage, Money.units(each(1..=20))), spread: :by_sleepers }
  var share = split(house_with(stays), bill).cents()[0]
  for nights in 1..=30 {
    longer = split(house_with(stays + [trip(ana, "04-01", "04-{nights.zero_pad(2)}")]), bill)
    expect longer.cents()[0] <= share
    share = longer.cents()[0]
  }
}

test "a night away saves something even if a guest stays on, or the house is left empty" {
  (bill, away) = (april_bill(:usage, 360), [trip(ana, "04-01", "04-01")])
  hosting = everyone() + [guest(ana, "04-01", "04-01")]
  expect split(house_with(hosting), bill).cents()[0] == 12_200
  expect split(house_with(hosting + away), bill).cents()[0] == 12_000
  alone = everyone() + [trip(ben, "04-01", "04-01"), trip(cy, "04-01", "04-01")]
  expect split(house_with(alone), bill).cents()[0] == 12_800
  expect split(house_with(alone + away), bill).cents()[0] == 12_000
}

test "each night away saves that night's share" {
  bill = april_bill(:usage, 90)
  nights = each(1..=30)
  house = house_with(everyone() + [trip(ana, "04-01", "04-{nights.zero_pad(2)}")])
  expect split(house, bill).cents()[0] == 3000 - 100 * nights
}

test "someone who lives alone saves nothing by going away" {
  house = house_with([tenancy(ana, large), trip(ana, "04-01", "04-20")])
  expect split(house, april_bill(:usage, 90)).cents() == [9000, 0, 0, 0]
}
