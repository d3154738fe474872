// Houses that are written out by hand, for tests whose answers are too. Generated ones are in
// sketches.tests.
import time { Date }
import ./changes { Change, changed }
import ./days { Day, Span, day_of }
import ./house {
  Amount, Bill, BillKind, EmptyRoomRule, House, Id, Person, Room, RoomSize, Stay, unsaved,
}
import ./meter { DatedReading, Meter, Reading }

// Reads "2026-12-31", or "03-01" for a day in 2027.
pub fn day(text: Str) -> Day {
  date = Date.parse(if text.size == 5 { "2027-{text}" } else { "{text}" }) else panic("not a date")
  day_of(date) else panic("not in the calendar")
}

pub fn span(first: Str, last: Str) -> Span { Span { first: day(first), last: day(last) } }

pub const ana: Id = 1
pub const ben: Id = 2
pub const cy: Id = 3
pub const large: Id = 4
pub const medium: Id = 5
pub const small: Id = 6

// Three housemates, and rooms that take 50%, 30% and 20% of the rent. The stays get ids from 10 on,
// and the bills from 1000.
pub fn house_with(stays: [Stay], bills: List<Bill> = []) -> House {
  House {
    name: "Test house",
    people: [
      Person { id: ana, name: "Ana", color: 0 },
      Person { id: ben, name: "Ben", color: 1 },
      Person { id: cy, name: "Cy", color: 2 },
    ],
    rooms: [
      Room { id: large, name: "Large", size: 5 },
      Room { id: medium, name: "Medium", size: 3 },
      Room { id: small, name: "Small", size: 2 },
    ],
    stays: List.filled_by(stays.size, i => Stay { ..stays[i], id: Id(10 + i) }),
    bills: List.filled_by(bills.size, i => Bill { ..bills[i], id: Id(1000 + i) }),
    next_id: 2000,
  }
}

pub fn tenancy(person: Id, room: Id, first: Str = "01-01", last: Str = "2099-12-31") -> Stay {
  Stay { id: unsaved, kind: :tenancy, person, room, span: span(first, last) }
}

pub fn trip(person: Id, first: Str, last: Str) -> Stay {
  Stay { id: unsaved, kind: :trip, person, span: span(first, last) }
}

pub fn guest(person: Id, first: Str, last: Str) -> Stay {
  Stay { id: unsaved, kind: :guest, person, span: span(first, last) }
}

pub fn everyone() -> List<Stay> {
  [tenancy(ana, large), tenancy(ben, medium), tenancy(cy, small)]
}

// Ana, Ben and Cy have lived here since 2026, in undated rooms of sizes 50, 30 and 20.
pub fn house_since_2026(stays: List<Stay> = [], bills: List<Bill> = []) -> House {
  tenancies = everyone().map(it => Stay { ..it, span: Span.onward(day("2026-01-01")) })
  resized(house_with(tenancies + stays, bills: bills), [50, 30, 20])
}

// April has 30 days, which keeps the sums easy to do by hand.
pub fn april_bill(kind: BillKind, amount: Amount, paid_by: Id? = none) -> Bill {
  Bill {
    id: unsaved,
    kind,
    name: "April {kind.name}",
    amount,
    span: span("04-01", "04-30"),
    paid_by,
  }
}

// This is for March 1 to 30, which is 30 days too.
pub fn march_bill(kind: BillKind, amount: Amount, paid_by: Id? = none) -> Bill {
  Bill {
    id: unsaved,
    kind,
    name: "March {kind.name}",
    amount,
    span: span("03-01", "03-30"),
    paid_by,
  }
}

// A standing bill of $30.00 that leaves out Cy.
pub fn tv_bill(paid_by: Id? = none) -> Bill {
  Bill { ..april_bill(:standing, 30, paid_by: paid_by), name: "TV", left_out: [cy] }
}

pub fn reading(on: Str, value: Reading) -> DatedReading { DatedReading { day: day(on), value } }

// Ana leaves on April 10, when the meter has run 200 of the month's 300 units.
pub fn metered_house() -> House {
  meter = Meter { opening: 1000, dated: [reading("04-11", 1200)], closing: 1300 }
  stays = [tenancy(ana, large, last: "04-10"), tenancy(ben, medium), tenancy(cy, small)]
  house_with(stays, bills: [Bill { ..april_bill(:usage, 90), meter }])
}

// Its bill has a standing part, is spread by sleepers, and used nothing from April 11 to 20.
pub fn utility_house() -> House {
  dated = [reading("04-11", 600.5), reading("04-21", 600.5)]
  bill = Bill {
    ..april_bill(:usage, 187.45, paid_by: ben),
    standing_part: 27.45,
    spread: :by_sleepers,
    meter: Meter { opening: 500.5, dated, closing: 660.5 },
  }

  visits = [trip(ben, "04-06", "04-20"), trip(cy, "04-11", "04-20"), guest(cy, "04-21", "04-24")]
  house_with(metered_house().stays + visits, bills: [bill])
}

// The rooms get these sizes, in the order that they were added.
pub fn resized(house: House, sizes: [RoomSize]) -> House {
  House {
    ..house,
    rooms: List.filled_by(sizes.size, i => Room { ..house.rooms[i], size: sizes[i] }),
  }
}

pub const box_room: Id = 7

// April's rent is $900. The rooms have sizes 50, 30 and 20, and Box has 25 from the 11th to the
// 20th.
pub fn house_with_box(stays: [Stay], rule: EmptyRoomRule = :tenants_pay) -> House {
  house = resized(house_with(stays, bills: [april_bill(:rent, 900)]), [50, 30, 20])
  room = Room { id: box_room, name: "Box", size: 25, span: span("04-11", "04-20") }
  House { ..house, rooms: house.rooms + [room], empty_room_rule: rule }
}

pub fn after(house: House, change: Change) -> House {
  changed(house, change) else panic("it was refused")
}
