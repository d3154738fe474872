import ./helpers { ana, ben, cy, day, everyone, guest, house_with, large, small, tenancy, trip }

fn sleepers(house: House, date: Str) -> List<Size> {
  roll_call(house, :usage, day(date)).map(it => it.sleepers())
}

test "a trip and a visit each cover their first and last nights" {
  house = house_with(everyone() + [trip(ana, "04-10", "04-12"), guest(ben, "04-12", "04-13")])
  expect sleepers(house, "04-09") == [1, 1, 1]
  expect sleepers(house, "04-10") == [0, 1, 1]
  expect sleepers(house, "04-12") == [0, 2, 1]
  expect sleepers(house, "04-13") == [1, 2, 1]
  expect sleepers(house, "04-14") == [1, 1, 1]
}

test "a guest counts if their host is away, but not if the host has no tenancy" {
  visits = [guest(ana, "04-01", "04-02"), guest(cy, "04-01", "04-02"), guest(cy, "04-01", "04-01")]
  house = house_with([tenancy(ana, large), trip(ana, "04-01", "04-09")] + visits)
  expect sleepers(house, "04-01") == [1, 0, 0]
  expect sleepers(house_with(house.stays + [tenancy(cy, small)]), "04-01") == [1, 0, 3]
}

test "someone who holds two rooms is one person at home" {
  house = house_with([tenancy(ana, large), tenancy(ana, small)])
  expect sleepers(house, "04-01") == [1, 0, 0]
  expect roll_call(house, :rent, day("04-01"))[0].rooms == [large, small]
}
