import ./helpers {
  HouseSketch, Offset, Sketch, ana, april_bill, around_april, ben, cy, everyone, guest, house_with,
  large, tenancy, trip,
}
import ./house { Amount }

test "a trip never raises the traveler's usage, and never changes rent" (
  sketches: List<Sketch>,
  journey: Sketch,
  amount: Amount,
) {
  stays = sketches.map(it => it.stay())
  before = house_with(stays)
  after = house_with(stays + [Sketch { ..journey, kind: :trip }.stay()])
  (rent, usage) = (april_bill(:rent, amount), april_bill(:usage, amount))
  expect split(after, rent).cents() == split(before, rent).cents()
  expect split(after, usage).cents()[journey.person] <= split(before, usage).cents()[journey.person]
}

test "in any house, a trip changes no figure of rent or standing charges, and never raises usage" (
  sketch: HouseSketch,
  traveler: u8,
  from: Offset,
  to: Offset,
  amount: Amount,
) {
  before = sketch.house()
  if before.people.is_empty() { return }
  at = traveler % before.people.size
  journey = Stay {
    id: 1999,
    kind: :trip,
    person: before.people[at].id,
    span: around_april(from, to),
  }

  after = House { ..before, stays: before.stays + [journey] }
  for kind in [BillKind.rent, :standing] {
    expect split(after, april_bill(kind, amount)) == split(before, april_bill(kind, amount))
  }

  usage = april_bill(:usage, amount)
  expect split(after, usage).cents()[at] <= split(before, usage).cents()[at]
}

test "a night away saves something even if a guest stays on, or the house is left empty" {
  (bill, away) = (april_bill(:usage, 360), [trip(ana, "04-01", "04-01")])
  hosting = everyone() + [guest(ana, "04-01", "04-01")]
  expect split(house_with(hosting), bill).cents()[0] == 12_200
  expect split(house_with(hosting + away), bill).cents()[0] == 12_000
  alone = everyone() + [trip(ben, "04-01", "04-01"), trip(cy, "04-01", "04-01")]
  expect split(house_with(alone), bill).cents()[0] == 12_800
  expect split(house_with(alone + away), bill).cents()[0] == 12_000
}

test "each night away saves that night's share" {
  bill = april_bill(:usage, 90)
  nights = each(1..=30)
  house = house_with(everyone() + [trip(ana, "04-01", "04-{nights.zero_pad(2)}")])
  expect split(house, bill).cents()[0] == 3000 - 100 * nights
}

test "someone who lives alone saves nothing by going away" {
  house = house_with([tenancy(ana, large), trip(ana, "04-01", "04-20")])
  expect split(house, april_bill(:usage, 90)).cents() == [9000, 0, 0, 0]
}
