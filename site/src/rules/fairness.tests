import ./helpers { Sketch, ana, april_bill, everyone, house_with, large, tenancy, trip }
import ./house { Amount }

test "a trip never raises the traveler's usage, and never changes rent" (
  sketches: List<Sketch>,
  journey: Sketch,
  amount: Amount,
) {
  stays = sketches.map(it => it.stay())
  before = house_with(stays)
  after = house_with(stays + [Sketch { ..journey, kind: :trip }.stay()])
  (rent, usage) = (april_bill(:rent, amount), april_bill(:usage, amount))
  expect split(after, rent).cents() == split(before, rent).cents()
  expect split(after, usage).cents()[journey.person] <= split(before, usage).cents()[journey.person]
}

test "each night away saves that night's share" {
  bill = april_bill(:usage, 90)
  nights = each(1..=30)
  house = house_with(everyone() + [trip(ana, "04-01", "04-{nights.zero_pad(2)}")])
  expect split(house, bill).cents()[0] == 3000 - 100 * nights
}

test "someone who lives alone saves nothing by going away" {
  house = house_with([tenancy(ana, large), trip(ana, "04-01", "04-20")])
  expect split(house, april_bill(:usage, 90)).cents() == [9000, 0, 0, 0]
}
