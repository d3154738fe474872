import ./days { Day, Span, earliest_day }
import ./helpers {
  HouseSketch, Offset, ana, april_bill, around_april, ben, cy, everyone, guest, house_with, large,
  medium, resized, small, span, tenancy, trip,
}
import ./house { Amount, BillKind, Id, Money, Room, RoomSize, Stay }

fn cents(stays: [Stay], bill: Bill) -> List<Size> { split(house_with(stays), bill).cents() }

test "an odd cent goes to the first of those who tie" {
  expect cents(everyone(), april_bill(:standing, 100)) == [3334, 3333, 3333, 0]
  expect cents(everyone(), april_bill(:usage, 0.01)) == [1, 0, 0, 0]
}

test "a tied cent of rent goes to the housemate who was added first, and not to the first room" {
  stays = [tenancy(ana, medium), tenancy(ben, large), tenancy(cy, small)]
  january = Bill { ..april_bill(:rent, 1300), span: span("01-01", "01-31") }
  expect split(resized(house_with(stays), [10, 10, 9]), january).cents()
    == [44_828, 44_827, 40_345, 0]
}

test "a tied cent of usage goes to the first, however many sleep here" {
  // On both nights 31 sleep here. Ana and Ben each answer for four of the 62.
  visits = [
    guest(ana, "04-01", "04-02"),
    guest(ben, "04-02", "04-02"),
    guest(ben, "04-02", "04-02"),
  ]
  party = List.filled(25, guest(cy, "04-01", "04-02")) + List.filled(2, guest(cy, "04-01", "04-01"))
  bill = Bill { ..april_bill(:usage, 100.03), span: span("04-01", "04-02") }
  expect cents(everyone() + visits + party, bill) == [646, 645, 8712, 0]
}

test "the largest bill can be divided among a thousand sleepers" {
  party = List.filled(997, guest(cy, "04-01", "04-01"))
  bill = Bill { ..april_bill(:usage, 9_999_999.99), span: span("04-01", "04-01") }
  expect cents(everyone() + party, bill) == [1_000_000, 1_000_000, 997_999_999, 0]
}

test "rent comes out round in a month whose days don't divide it" {
  march = Bill { ..april_bill(:rent, 1000), span: span("03-01", "03-31") }
  expect cents(everyone(), march) == [50_000, 30_000, 20_000, 0]
}

test "a room that's empty until midmonth is shared until then" {
  stays = [tenancy(ana, large), tenancy(ben, medium), tenancy(cy, small, first: "04-16")]
  rent = split(house_with(stays), april_bill(:rent, 3000))
  expect rent.cents() == [165_000, 105_000, 30_000, 0]
  expect rent.stretches.map(it => it.span) == [span("04-01", "04-15"), span("04-16", "04-30")]
  expect rent.cents_in(0) == [90_000, 60_000, 0, 0]
}

test "a trip and a guest change usage, and nothing else" {
  stays = everyone() + [trip(ana, "04-01", "04-10"), guest(ben, "04-21", "05-09")]
  expect cents(stays, april_bill(:usage, 360)) == [7000, 16_000, 13_000, 0]
  expect cents(stays, april_bill(:standing, 360)) == [12_000, 12_000, 12_000, 0]
  expect cents(stays, april_bill(:rent, 360)) == [18_000, 10_800, 7200, 0]
}

test "the largest bill can cover the whole calendar" {
  set_time_limit(120s)
  century = Bill { ..april_bill(:rent, 9_999_999.99), span: Span.onward(earliest_day) }
  expect cents([tenancy(ana, large, first: "2000-01-01")], century) == [999_999_999, 0, 0, 0]
}

// A plain model of the rules: the pots that one day is divided into, each with its size and those
// who share it.
fn model_day(house: House, kind: BillKind, day: Day) -> List<(Int, List<Id>)> {
  stays = house.stays.filter(stay => stay.span.first <= day and day <= stay.span.last)
  tenants = house.people
    .map(it => it.id)
    .filter(id => stays.any(it => it.kind == :tenancy and it.person == id))
  match kind {
    :standing => [(1, tenants)]
    :usage => {
      home = tenants.filter(id => not stays.any(it => it.kind == :trip and it.person == id))
      sleepers = home + stays.filter(it => it.kind == :guest).map(it => it.person)
      [(1, if sleepers.is_empty() { tenants } else { sleepers })]
    }
    // With no rooms there are no tenants either, so this goes to the landlord.
    :rent if house.rooms.is_empty() => [(1, tenants)]
    :rent => house.rooms.map(room => {
      holders = tenants.filter(id => stays.any(it => it.room == room.id and it.person == id))
      is_shared = holders.is_empty() and house.empty_room_rule == :tenants_pay
      (Int(room.size), if is_shared { copy tenants } else { holders })
    })
  }
}

// What each housemate and the landlord owe for each day of a bill, over one common denominator.
fn model(house: House, bill: Bill) -> List<List<i128>> {
  days = List.filled_by(bill.span.length(), i => model_day(house, bill.kind, bill.span.first + i))
  var common: i128 = 1
  for (_, sharers) in days.flat_map(pots => pots) {
    step = common
    while common % max(sharers.size, 1) != 0 { common += step }
  }

  days.map(pots => {
    var owed = List.filled(house.people.size + 1, i128(0))
    for (size, sharers) in pots {
      if sharers.is_empty() { owed[house.people.size] += size * common }
      for id in sharers {
        payer = house.people.find_where(it => it.id == id) else panic("not a housemate")
        owed[payer] += size * common / sharers.size
      }
    }

    owed
  })
}

// Rounds down, and gives the cents left over to those who lost most. The sort keeps ties in order.
fn model_rounding(total: Size, owed: [i128]) -> List<Size> {
  whole = max(owed.sum(), 1)
  var shares = owed.map(it => Size(total * it / whole))
  losers = List.filled_by(owed.size, i => i).sorted_by(i => -(total * owed[i] % whole))
  for loser in losers[..total - shares.sum()] { shares[loser] += 1 }

  shares
}

fn expect_as_modeled(house: House, bill: Bill) {
  (divided, owed) = (split(house, bill), model(house, bill))
  totals = List.filled_by(house.people.size + 1, payer => owed.map(day => day[payer]).sum())
  expect divided.cents() == model_rounding(bill.amount.units, totals)
  for payer, share in divided.shares {
    by_stretch = divided.stretches.map(it => {
      days = owed[it.span.first - bill.span.first..=it.span.last - bill.span.first]
      days.map(day => day[payer]).sum()
    })

    expect share.by_stretch == model_rounding(share.cents, by_stretch)
    for at, figure in share.by_stretch {
      expect (figure * totals.sum() - bill.amount.units * by_stretch[at]).abs() < 2 * totals.sum()
    }
  }

  // The stretches cover the bill's days in order, and each differs from the one before.
  var next_day: Int = bill.span.first
  for at, stretch in divided.stretches {
    expect stretch.span.first == next_day
    expect at == 0 or stretch.roll != divided.stretches[at - 1].roll
    next_day = stretch.span.last + 1
  }

  expect next_day == bill.span.last + 1
}

test "every share and every figure of its breakdown is the plain model's, to the cent" (
  sketch: HouseSketch,
  kind: BillKind,
  amount: Amount,
  from: Offset,
  to: Offset,
) {
  expect sketch.house().is_sound()
  expect_as_modeled(sketch.house(), Bill {
    ..april_bill(kind, amount),
    span: around_april(from, to),
  })
}

// Generated houses seldom tie, and these often do, even between rooms of different sizes.
test "small rooms and a few cents are divided as the model does it" {
  sizes: List<RoomSize> = [each(1, 3, 10), each(1, 3, 10), each(9, 17, 25, 28)]
  stays = [tenancy(ana, medium), tenancy(ben, large), tenancy(cy, each(small, large))]
  house = House {
    ..resized(house_with(stays), sizes),
    empty_room_rule: each(:tenants_pay, :landlord_pays),
  }

  for count in 1..=32 {
    expect_as_modeled(house, april_bill(:rent, Money.units(count)))
  }
}
