import ./days { Day, Span, earliest_day }
import ./helpers {
  HouseSketch, ana, april_bill, ben, cy, everyone, guest, house_with, large, medium, small, span,
  tenancy, trip,
}
import ./house { Amount, BillKind, Id, Stay }

fn cents(stays: [Stay], bill: Bill) -> List<Size> { split(house_with(stays), bill).cents() }

test "an odd cent goes to the first of those who tie" {
  expect cents(everyone(), april_bill(:standing, 100)) == [3334, 3333, 3333, 0]
  expect cents(everyone(), april_bill(:usage, 0.01)) == [1, 0, 0, 0]
}

test "rent comes out round in a month whose days don't divide it" {
  march = Bill { ..april_bill(:rent, 1000), span: span("03-01", "03-31") }
  expect cents(everyone(), march) == [50_000, 30_000, 20_000, 0]
}

test "a room that's empty until midmonth is shared until then" {
  stays = [tenancy(ana, large), tenancy(ben, medium), tenancy(cy, small, first: "04-16")]
  rent = split(house_with(stays), april_bill(:rent, 3000))
  expect rent.cents() == [165_000, 105_000, 30_000, 0]
  expect rent.stretches.map(it => it.span) == [span("04-01", "04-15"), span("04-16", "04-30")]
  expect rent.cents_in(0) == [90_000, 60_000, 0, 0]
}

test "a trip and a guest change usage, and nothing else" {
  stays = everyone() + [trip(ana, "04-01", "04-10"), guest(ben, "04-21", "05-09")]
  expect cents(stays, april_bill(:usage, 360)) == [7000, 16_000, 13_000, 0]
  expect cents(stays, april_bill(:standing, 360)) == [12_000, 12_000, 12_000, 0]
  expect cents(stays, april_bill(:rent, 360)) == [18_000, 10_800, 7200, 0]
}

test "the largest bill can cover the whole calendar" {
  set_time_limit(120s)
  century = Bill { ..april_bill(:rent, 9_999_999.99), span: Span.onward(earliest_day) }
  expect cents([tenancy(ana, large, first: "2000-01-01")], century) == [999_999_999, 0, 0, 0]
}

// A plain model of the rules, in floats: who shares which fraction of one day.
fn model_day(house: House, kind: BillKind, day: Day) -> List<(F64, List<Id>)> {
  stays = house.stays.filter(stay => stay.span.first <= day and day <= stay.span.last)
  tenants = house.people
    .map(it => it.id)
    .filter(id => stays.any(it => it.kind == :tenancy and it.person == id))
  match kind {
    :standing => [(1.0, tenants)]
    :usage => {
      home = tenants.filter(id => not stays.any(it => it.kind == :trip and it.person == id))
      sleepers = home + stays.filter(it => it.kind == :guest).map(it => it.person)
      [(1.0, if sleepers.is_empty() { tenants } else { sleepers })]
    }
    // With no rooms there are no tenants either, so this goes to the landlord.
    :rent if house.rooms.is_empty() => [(1.0, tenants)]
    :rent => house.rooms.map(room => {
      holders = tenants.filter(id => stays.any(it => it.room == room.id and it.person == id))
      is_shared = holders.is_empty() and house.empty_room_rule == :tenants_pay
      (
        F64(room.size) / F64(house.rooms.sum(it => it.size)),
        if is_shared { copy tenants } else { holders },
      )
    })
  }
}

// The exact cents for each housemate and the landlord, for some of a bill's days.
fn model(house: House, bill: Bill, days: Span) -> List<F64> {
  daily = F64(bill.amount.units) / F64(bill.span.length())
  var exact = List.filled(house.people.size + 1, 0.0)
  for day in days.first..=days.last {
    for (fraction, sharers) in model_day(house, bill.kind, day) {
      if sharers.is_empty() { exact[house.people.size] += daily * fraction }
      for id in sharers {
        payer = house.people.find_where(it => it.id == id) else panic("not a housemate")
        exact[payer] += daily * fraction / F64(sharers.size)
      }
    }
  }

  exact
}

test "shares are within a cent of a plain model, and their stretches within two" (
  sketch: HouseSketch,
  kind: BillKind,
  amount: Amount,
) {
  house = sketch.house()
  expect house.is_sound()
  bill = april_bill(kind, amount)
  divided = split(house, bill)
  for payer, exact in model(house, bill, bill.span) {
    expect (F64(divided.cents()[payer]) - exact).abs() < 1.0
  }

  // The stretches cover the bill's days in order, and each differs from the one before.
  var next_day: Int = bill.span.first
  for at, stretch in divided.stretches {
    expect stretch.span.first == next_day
    expect at == 0 or stretch.roll != divided.stretches[at - 1].roll
    next_day = stretch.span.last + 1
    for payer, exact in model(house, bill, stretch.span) {
      expect (F64(divided.cents_in(at)[payer]) - exact).abs() < 2.0
    }
  }

  expect next_day == bill.span.last + 1
}
