import big { NatDivision }
import ./days { Day, Span, earliest_day }
import ./exact { sum_of }
import ./helpers {
  ana, april_bill, ben, box_room, cy, everyone, guest, house_with, house_with_box, large, medium,
  metered_house, resized, small, span, tenancy, trip, tv_bill, utility_house,
}
import ./house { Amount, BillKind, Id, Money, Person, Room, RoomSize, Stay }
import ./sketches {
  HalfAmount, HouseSketch, Offset, Picks, UtilitySketch, around_april, leaving_out,
}

fn cents(stays: [Stay], bill: Bill) -> List<Size> { split(house_with(stays), bill).cents() }

test "an odd cent goes to the first of those who tie" {
  expect cents(everyone(), april_bill(:standing, 100)) == [3334, 3333, 3333, 0]
  expect cents(everyone(), april_bill(:usage, 0.01)) == [1, 0, 0, 0]
}

test "a tied cent of rent goes to the housemate who was added first, and not to the first room" {
  stays = [tenancy(ana, medium), tenancy(ben, large), tenancy(cy, small)]
  january = Bill { ..april_bill(:rent, 1300), span: span("01-01", "01-31") }
  expect split(resized(house_with(stays), [10, 10, 9]), january).cents()
    == [44_828, 44_827, 40_345, 0]
}

test "a tied cent of usage goes to the first, however many sleep here" {
  // On both nights 31 sleep here. Ana and Ben each answer for four of the 62.
  visits = [
    guest(ana, "04-01", "04-02"),
    guest(ben, "04-02", "04-02"),
    guest(ben, "04-02", "04-02"),
  ]
  party = List.filled(25, guest(cy, "04-01", "04-02")) + List.filled(2, guest(cy, "04-01", "04-01"))
  bill = Bill { ..april_bill(:usage, 100.03), span: span("04-01", "04-02") }
  expect cents(everyone() + visits + party, bill) == [646, 645, 8712, 0]
}

test "the largest bill can be divided among a thousand sleepers" {
  party = List.filled(997, guest(cy, "04-01", "04-01"))
  bill = Bill { ..april_bill(:usage, 9_999_999.99), span: span("04-01", "04-01") }
  expect cents(everyone() + party, bill) == [1_000_000, 1_000_000, 997_999_999, 0]
}

test "rent comes out round in a month whose days don't divide it" {
  march = Bill { ..april_bill(:rent, 1000), span: span("03-01", "03-31") }
  expect cents(everyone(), march) == [50_000, 30_000, 20_000, 0]
}

test "a room that's empty until midmonth is shared until then" {
  stays = [tenancy(ana, large), tenancy(ben, medium), tenancy(cy, small, first: "04-16")]
  rent = split(house_with(stays), april_bill(:rent, 3000))
  expect rent.cents() == [165_000, 105_000, 30_000, 0]
  expect rent.stretches.map(it => it.span) == [span("04-01", "04-15"), span("04-16", "04-30")]
  expect rent.cents_in(0) == [90_000, 60_000, 0, 0]
}

test "a room that's never held takes a part of the rent only between its dates" {
  rent = april_bill(:rent, 900)
  shared = split(house_with_box(everyone()), rent)
  expect shared.cents() == [44_000, 27_200, 18_800, 0]
  expect shared.stretches.map(it => it.span)
    == [span("04-01", "04-10"), span("04-11", "04-20"), span("04-21", "04-30")]
  expect split(house_with_box(everyone(), rule: :landlord_pays), rent).cents()
    == [42_000, 25_200, 16_800, 6000]
}

test "a room also counts outside its dates, while someone holds it" {
  di = Person { id: 8, name: "Di" }
  stays = everyone() + [tenancy(di.id, box_room, first: "04-16", last: "04-25")]
  var house = house_with_box(stays, rule: :landlord_pays)
  house.people.push(di)
  expect split(house, april_bill(:rent, 900)).cents() == [40_500, 24_300, 16_200, 6000, 3000]
}

test "a day when no room counts is the landlord's" {
  ended = span("01-01", "04-20")
  var house = house_with(everyone().map(it => Stay { ..it, span: ended }))
  house.empty_room_rule = each(:tenants_pay, :landlord_pays)
  for edit room in house.rooms { room.span = ended }

  expect split(house, april_bill(:rent, 900)).cents() == [30_000, 18_000, 12_000, 30_000]
}

test "a trip and a guest change usage, and nothing else" {
  stays = everyone() + [trip(ana, "04-01", "04-10"), guest(ben, "04-21", "05-09")]
  expect cents(stays, april_bill(:usage, 360)) == [7000, 16_000, 13_000, 0]
  expect cents(stays, april_bill(:standing, 360)) == [12_000, 12_000, 12_000, 0]
  expect cents(stays, april_bill(:rent, 360)) == [18_000, 10_800, 7200, 0]
}

test "the largest bill can cover the whole calendar" {
  set_time_limit(120s)
  century = Bill { ..april_bill(:rent, 9_999_999.99), span: Span.onward(earliest_day) }
  expect cents([tenancy(ana, large, first: "2000-01-01")], century) == [999_999_999, 0, 0, 0]
}

test "a standing part is divided by tenancy, and only the rest by nights at home" {
  bill = Bill { ..april_bill(:usage, 120), standing_part: 30 }
  divided = split(house_with(everyone() + [trip(ana, "04-01", "04-10")]), bill)
  expect divided.cents() == [3000, 4500, 4500, 0]
  expect divided.standing?.cents() == [1000, 1000, 1000, 0]
}

test "each part is rounded by itself" {
  expect cents(everyone(), Bill { ..april_bill(:usage, 200), standing_part: 100 })
    == [6668, 6666, 6666, 0]
}

test "a bill with a standing part gives everyone what two bills would" (
  sketch: HouseSketch,
  utility: UtilitySketch,
  standing: HalfAmount,
) {
  house = sketch.house()
  one = split(house, UtilitySketch { ..utility, standing }.bill())
  usage = UtilitySketch { ..utility, standing: none }.bill()
  two = [split(house, april_bill(:standing, standing)), split(house, usage)]
  expect one.standing?.cents() == two[0].cents()
  for payer, share in one.shares { expect share.cents == two.sum(it => it.shares[payer].cents) }
}

test "by sleepers, whoever stays home alone doesn't pay the whole house's daily rate" {
  stays = everyone() + [trip(ben, "04-01", "04-30"), trip(cy, "04-01", "04-30")]
  bill = Bill { ..april_bill(:usage, 300), span: span("04-01", "06-29") }
  expect cents(stays, bill) == [16_667, 6667, 6666, 0]
  expect cents(stays, Bill { ..bill, spread: :by_sleepers }) == [12_857, 8572, 8571, 0]
}

test "by sleepers, a guest weighs one, and so does a night with nobody" {
  tenancies = everyone().map(it => Stay { ..it, span: span("01-01", "04-25") })
  trips = [ana, ben, cy].map(person => trip(person, "04-21", "04-25"))
  bill = Bill { ..april_bill(:usage, 160), spread: :by_sleepers }
  expect cents(tenancies + trips + [guest(ana, "04-01", "04-10")], bill) == [6334, 4333, 4333, 1000]
}

test "a reading divides usage by units, while it's after the first day and no later than the last" {
  house = metered_house()
  bill = house.bills[0]
  expect split(house, Bill { ..bill, meter: none }).cents() == [1000, 4000, 4000, 0]
  expect split(house, bill).cents() == [2000, 3500, 3500, 0]
  expect split(house, Bill { ..bill, span: span("04-11", "04-30") }).cents() == [0, 4500, 4500, 0]
  expect split(house, Bill { ..bill, span: span("04-01", "04-10") }).cents()
    == [3000, 3000, 3000, 0]
  expect split(house, Bill { ..bill, span: span("04-01", "04-11") }).cents()
    == [2000, 3500, 3500, 0]
}

test "a standing part, sleepers and readings work together" {
  divided = split(utility_house(), utility_house().bills[0])
  expect divided.standing?.cents() == [305, 1220, 1220, 0]
  expect divided.main.cents() == [4000, 4500, 7500, 0]
  expect divided.periods.map(it => it.used) == [100_000, 0, 60_000]
}

test "those who share a bill divide it, and its odd cent, among themselves" {
  expect cents(everyone(), tv_bill()) == [1500, 1500, 0, 0]
  expect cents(everyone(), Bill { ..tv_bill(), left_out: [] }) == [1000, 1000, 1000, 0]
  expect cents(everyone(), Bill { ..tv_bill(), amount: 30.01, left_out: [ana] })
    == [0, 1501, 1500, 0]
}

test "someone who's left out isn't counted, nor is their guest, under either spread" {
  stays = everyone() + [trip(ana, "04-01", "04-10"), guest(cy, "04-01", "04-10")]
  bill = Bill { ..april_bill(:usage, 90), left_out: [cy] }
  expect cents(stays, bill) == [3000, 6000, 0, 0]
  expect cents(stays, april_bill(:usage, 90)) == [2000, 3000, 4000, 0]
  expect cents(stays, Bill { ..bill, amount: 130, standing_part: 30, spread: :by_sleepers })
    == [5500, 7500, 0, 0]
}

test "a night when only someone who's left out is home is shared by the other tenants" {
  trips = [trip(ana, "04-01", "04-20"), trip(ben, "04-01", "04-10")]
  bill = Bill { ..april_bill(:usage, 120), left_out: [cy] }
  expect cents(everyone() + trips, bill) == [4000, 8000, 0, 0]
  expect cents(everyone() + trips, Bill { ..bill, spread: :by_sleepers }) == [4500, 7500, 0, 0]
}

test "a day when no one who shares a bill lives here is the landlord's" {
  bill = Bill { ..tv_bill(), kind: each(:standing, :usage) }
  expect cents([tenancy(ana, large, first: "04-11"), tenancy(cy, small)], bill)
    == [2000, 0, 0, 1000]
  expect cents(everyone(), Bill { ..bill, left_out: [ana, ben, cy] }) == [0, 0, 0, 3000]
}

// A plain model of the rules: the pots that one day is divided into, each with its size and those
// who share it.
fn model_day(house: House, bill: Bill, day: Day) -> List<(Int, List<Id>)> {
  (stays, tenants) = (model_stays(house, day), model_tenants(house, bill, day))
  rooms = house.rooms.filter(
    room => (room.span.first <= day and day <= room.span.last)
      or stays.any(it => it.room == room.id)
  )
  match bill.kind {
    :standing => [(1, tenants)]
    :usage => {
      sleepers = model_sleepers(house, bill, day)
      [(1, if sleepers.is_empty() { tenants } else { sleepers })]
    }
    :rent if rooms.is_empty() => [(1, [])]
    :rent => rooms.map(room => {
      holders = tenants.filter(id => stays.any(it => it.room == room.id and it.person == id))
      is_shared = holders.is_empty() and house.empty_room_rule == :tenants_pay
      (Int(room.size), if is_shared { copy tenants } else { holders })
    })
  }
}

fn model_stays(house: House, day: Day) -> List<Stay> {
  house.stays.filter(stay => stay.span.first <= day and day <= stay.span.last)
}

// Only those who share the bill are counted.
fn model_tenants(house: House, bill: Bill, day: Day) -> List<Id> {
  stays = model_stays(house, day)
  house.people
    .map(it => it.id)
    .filter(id => bill.left_out.all(other => other != id))
    .filter(id => stays.any(it => it.kind == :tenancy and it.person == id))
}

// A host is listed once more for each guest.
fn model_sleepers(house: House, bill: Bill, day: Day) -> List<Id> {
  (stays, tenants) = (model_stays(house, day), model_tenants(house, bill, day))
  home = tenants.filter(id => not stays.any(it => it.kind == :trip and it.person == id))
  hosts = stays.filter(it => it.kind == :guest).map(it => it.person)
  home + hosts.filter(id => tenants.has(id))
}

// What a day weighs against the others.
fn model_weight(house: House, bill: Bill, day: Day) -> Int {
  if bill.spread == :by_day { 1 } else { max(model_sleepers(house, bill, day).size, 1) }
}

// A day's part of the bill is the first number over the second: its period's units, times its own
// weight, over the weight of all that period's days.
fn model_cost(house: House, bill: Bill, day: Day) -> (Int, Int) {
  var first: Int = bill.span.first, last: Int = bill.span.last
  var from = bill.meter?.opening.units else 0, to = bill.meter?.closing.units else 1
  for it in bill.meter?.dated else [] {
    if first < it.day and it.day <= day { (first, from) = (it.day, it.value.units) }
    if day < it.day and it.day <= last { (last, to) = (it.day - 1, it.value.units) }
  }

  weights = List.filled_by(last - first + 1, i => model_weight(house, bill, first + i))
  ((to - from) * weights[day - first], weights.sum())
}

// What each housemate and the landlord owe for each day of a bill, over one common denominator.
fn model(house: House, bill: Bill) -> List<List<Nat>> {
  days = List.filled_by(bill.span.length(), i => model_day(house, bill, bill.span.first + i))
  var common = nat(1)
  for divisor in Set.of(days.flat_map(pots => pots.map(pot => model_divisor(pots, pot.1)))) {
    common = common.mul(nat(divisor))
  }

  costs = List.filled_by(days.size, i => model_cost(house, bill, bill.span.first + i))
  for divisor in Set.of(costs.map(it => it.1)) { common = common.mul(nat(divisor)) }

  List.filled_by(days.size, i => {
    (pots, cost) = (days[i], division(common.mul(nat(costs[i].0)), nat(costs[i].1)).quotient)
    var owed = List.filled(house.people.size + 1, Nat.zero())
    for (size, sharers) in pots {
      each_pays = division(cost.mul(nat(size)), nat(model_divisor(pots, sharers))).quotient
      if sharers.is_empty() {
        owed[house.people.size] = owed[house.people.size].add(each_pays)
      }

      for id in sharers {
        payer = house.people.find_where(it => it.id == id) else panic("not a housemate")
        owed[payer] = owed[payer].add(each_pays)
      }
    }

    owed
  })
}

// Each of those who share a pot pays its size, over this, of the day.
fn model_divisor(pots: [(Int, List<Id>)], sharers: [Id]) -> Int {
  pots.sum(pot => pot.0) * max(sharers.size, 1)
}

fn division(number: Nat, divisor: Nat) -> NatDivision {
  number.div_rem(divisor) else panic("the divisor is zero")
}

// Rounds down, and gives the cents left over to those who lost most. The sort keeps ties in order.
fn model_rounding(total: Size, owed: [Nat]) -> List<Size> {
  if total == 0 { return List.filled(owed.size, Size(0)) }
  exact = owed.map(it => division(it.mul(nat(total)), sum_of(owed)))
  var shares = exact.map(it => Size(it.quotient.to_u64() else panic("too large")))
  var losers = List.filled_by(owed.size, i => i)
  losers.sort_with((a, b) => exact[a].remainder.compare(exact[b].remainder) > 0)
  for loser in losers[..total - shares.sum()] { shares[loser] += 1 }

  shares
}

// The charge is what the model gives for this bill, which has no standing part.
fn expect_charge(charge: Charge, stretches: [Stretch], house: House, bill: Bill) {
  owed = model(house, bill)
  totals = List.filled_by(house.people.size + 1, payer => sum_of(owed.map(day => day[payer])))
  whole = sum_of(totals)
  expect charge.cents() == model_rounding(bill.amount.units, totals)
  for payer, share in charge.shares {
    by_stretch = stretches.map(it => {
      days = owed[it.span.first - bill.span.first..=it.span.last - bill.span.first]
      sum_of(days.map(day => day[payer]))
    })

    expect share.by_stretch == model_rounding(share.cents, by_stretch)
    for at, figure in share.by_stretch {
      (shown, exact) = (whole.mul(nat(figure)), by_stretch[at].mul(nat(bill.amount.units)))
      gap = shown.checked_sub(exact) else exact.checked_sub(shown) else panic("one is the larger")
      expect gap.compare(whole.mul(nat(2))) < 0
    }
  }
}

fn expect_as_modeled(house: House, bill: Bill) {
  divided = split(house, bill)
  rest = Bill { ..bill, amount: bill.amount - (bill.standing_part else 0), standing_part: none }
  expect_charge(divided.main, divided.stretches, house, rest)
  if bill.standing_part is some(amount) {
    charge = divided.standing else panic("the standing part is missing")
    expect_charge(charge, divided.stretches, house, Bill {
      ..april_bill(:standing, amount),
      span: bill.span,
      left_out: bill.left_out,
    })
  }

  for payer, share in divided.shares {
    for at, figure in share.by_stretch {
      standing = divided.standing?.shares[payer].by_stretch[at] else 0
      expect figure == divided.main.shares[payer].by_stretch[at] + standing
    }
  }

  for it in bill.meter?.dated else [] {
    expect divided.stretches.any(stretch => stretch.span.first == it.day) == bill.span.has(it.day)
  }

  // The stretches cover the bill's days in order, and each differs from the one before.
  var next_day: Int = bill.span.first
  for at, stretch in divided.stretches {
    expect stretch.span.first == next_day
    expect at == 0 or stretch != Stretch { ..divided.stretches[at - 1], span: stretch.span }
    next_day = stretch.span.last + 1
  }

  expect next_day == bill.span.last + 1
}

test "every share and every figure of its breakdown is the plain model's, to the cent" (
  sketch: HouseSketch,
  kind: BillKind,
  amount: Amount,
  from: Offset,
  to: Offset,
) {
  expect sketch.house().is_sound()
  expect_as_modeled(sketch.house(), Bill {
    ..april_bill(kind, amount),
    span: around_april(from, to),
  })
}

test "so is a utility bill, with any of a standing part, a spread and readings" (
  sketch: HouseSketch,
  utility: UtilitySketch,
  from: Offset,
  to: Offset,
) {
  expect_as_modeled(sketch.house(), utility.bill(span: around_april(from, to)))
}

test "so is a bill that leaves some out, and they pay nothing" (
  sketch: HouseSketch,
  amount: Amount,
  utility: UtilitySketch,
  picks: Picks,
) {
  house = sketch.house()
  bill = leaving_out(each(april_bill(:standing, amount), utility.bill()), house, picks)
  expect_as_modeled(house, bill)
  for at, cents in split(house, bill).cents()[..house.people.size] {
    expect cents == 0 or not bill.left_out.has(house.people[at].id)
  }
}

// Generated houses seldom tie, and these often do, even between rooms of different sizes.
test "small rooms and a few cents are divided as the model does it" {
  sizes: List<RoomSize> = [each(1, 3, 10), each(1, 3, 10), each(9, 17, 25, 28)]
  stays = [tenancy(ana, medium), tenancy(ben, large), tenancy(cy, each(small, large))]
  house = House {
    ..resized(house_with(stays), sizes),
    empty_room_rule: each(:tenants_pay, :landlord_pays),
  }

  for count in 1..=32 {
    expect_as_modeled(house, april_bill(:rent, Money.units(count)))
  }
}
