import time { Date }
import ./days { Day, Span, day_of, earliest_day, latest_day }
import ./house {
  Amount, Bill, BillKind, EmptyRoomRule, House, Id, Money, Person, Room, RoomSize, Spread, Stay,
  StayKind, unsaved,
}
import ./meter { DatedReading, Meter, Reading, Units }

// Reads "2026-12-31", or "03-01" for a day in 2027.
pub fn day(text: Str) -> Day {
  date = Date.parse(if text.size == 5 { "2027-{text}" } else { "{text}" }) else panic("not a date")
  day_of(date) else panic("not in the calendar")
}

pub fn span(first: Str, last: Str) -> Span { Span { first: day(first), last: day(last) } }

pub const ana: Id = 1
pub const ben: Id = 2
pub const cy: Id = 3
pub const large: Id = 4
pub const medium: Id = 5
pub const small: Id = 6

// Three housemates, and rooms that take 50%, 30% and 20% of the rent. The stays get ids from 10 on,
// and the bills from 1000.
pub fn house_with(stays: [Stay], bills: List<Bill> = []) -> House {
  House {
    name: "Test house",
    people: [
      Person { id: ana, name: "Ana", color: 0 },
      Person { id: ben, name: "Ben", color: 1 },
      Person { id: cy, name: "Cy", color: 2 },
    ],
    rooms: [
      Room { id: large, name: "Large", size: 5 },
      Room { id: medium, name: "Medium", size: 3 },
      Room { id: small, name: "Small", size: 2 },
    ],
    stays: List.filled_by(stays.size, i => Stay { ..stays[i], id: Id(10 + i) }),
    bills: List.filled_by(bills.size, i => Bill { ..bills[i], id: Id(1000 + i) }),
    next_id: 2000,
  }
}

pub fn tenancy(person: Id, room: Id, first: Str = "01-01", last: Str = "2099-12-31") -> Stay {
  Stay { id: unsaved, kind: :tenancy, person, room, span: span(first, last) }
}

pub fn trip(person: Id, first: Str, last: Str) -> Stay {
  Stay { id: unsaved, kind: :trip, person, span: span(first, last) }
}

pub fn guest(person: Id, first: Str, last: Str) -> Stay {
  Stay { id: unsaved, kind: :guest, person, span: span(first, last) }
}

pub fn everyone() -> List<Stay> {
  [tenancy(ana, large), tenancy(ben, medium), tenancy(cy, small)]
}

// Ana, Ben and Cy have lived here since 2026, in undated rooms of sizes 50, 30 and 20.
pub fn house_since_2026(stays: List<Stay> = [], bills: List<Bill> = []) -> House {
  tenancies = everyone().map(it => Stay { ..it, span: Span.onward(day("2026-01-01")) })
  resized(house_with(tenancies + stays, bills: bills), [50, 30, 20])
}

// April has 30 days, which keeps the sums easy to do by hand.
pub fn april_bill(kind: BillKind, amount: Amount, paid_by: Id? = none) -> Bill {
  Bill {
    id: unsaved,
    kind,
    name: "April {kind.name}",
    amount,
    span: span("04-01", "04-30"),
    paid_by,
  }
}

// A standing bill of $30.00 that leaves out Cy.
pub fn tv_bill(paid_by: Id? = none) -> Bill {
  Bill { ..april_bill(:standing, 30, paid_by: paid_by), name: "TV", left_out: [cy] }
}

pub fn reading(on: Str, value: Reading) -> DatedReading { DatedReading { day: day(on), value } }

// Ana leaves on April 10, when the meter has run 200 of the month's 300 units.
pub fn metered_house() -> House {
  meter = Meter { opening: 1000, dated: [reading("04-11", 1200)], closing: 1300 }
  stays = [tenancy(ana, large, last: "04-10"), tenancy(ben, medium), tenancy(cy, small)]
  house_with(stays, bills: [Bill { ..april_bill(:usage, 90), meter }])
}

// Its bill has a standing part, is spread by sleepers, and used nothing from April 11 to 20.
pub fn utility_house() -> House {
  dated = [reading("04-11", 600.5), reading("04-21", 600.5)]
  bill = Bill {
    ..april_bill(:usage, 187.45, paid_by: ben),
    standing_part: 27.45,
    spread: :by_sleepers,
    meter: Meter { opening: 500.5, dated, closing: 660.5 },
  }

  visits = [trip(ben, "04-06", "04-20"), trip(cy, "04-11", "04-20"), guest(cy, "04-21", "04-24")]
  house_with(metered_house().stays + visits, bills: [bill])
}

// Any two of these add up to an amount.
pub type HalfAmount = Money where 0.01 <= it <= 4_999_999.99

// A usage bill for a generated test, with or without each of its three options.
pub data UtilitySketch {
  usage: HalfAmount,
  standing: HalfAmount?,
  spread: Spread,
  meter: MeterSketch?,
}

// Each dated reading has a day, and what was used before it. Often that's nothing.
pub data MeterSketch { opening: u32, steps: List<(Offset, u32?)>, rest: u32? } where steps.size <= 5

pub fn UtilitySketch.bill(self, span: Span = april_bill(:usage, 1).span) -> Bill {
  Bill {
    ..april_bill(:usage, @usage + (@standing else 0)),
    span,
    standing_part: @standing.map(it => Amount(it)),
    spread: @spread,
    meter: @meter.map(it => it.meter()),
  }
}

pub fn MeterSketch.meter(self) -> Meter {
  var dated = List<DatedReading>(), total = Int(@opening)
  for (offset, used) in @steps.sorted_by(it => it.0) {
    if dated.last()?.day == day("04-01") + offset { continue }
    total += used else 0
    dated.push(DatedReading { day: day("04-01") + offset, value: Units.units(total) })
  }

  closing = max(total + (@rest else 0), Int(@opening) + 1)
  Meter { opening: Units.units(@opening), dated, closing: Units.units(closing) }
}

// A stay for a generated test. There are few people, rooms and days, so that stays often overlap.
pub type Third = Int where 0 <= it < 3
pub type Offset = Int where -3 <= it <= 33
pub data Sketch { kind: StayKind, person: Third, room: Third, from: Offset, to: Offset }

pub fn Sketch.stay(self) -> Stay {
  room: Id? = if @kind == :tenancy { Id(large + @room) } else { none }
  days = around_april(@from, @to)
  Stay { id: unsaved, kind: @kind, person: Id(ana + @person), room, span: days }
}

// A whole house for a generated test, with up to six housemates and five rooms.
pub data HouseSketch { rows: List<RowSketch>, rooms: List<RoomSketch>, rule: EmptyRoomRule }
  where rows.size <= 6 and rooms.size <= 5

// A room of any size, which may have either of its dates, or both.
pub data RoomSketch { size: RoomSize, from: Offset?, to: Offset? }

fn RoomSketch.span(self) -> Span {
  first = @from.map(offset => day("04-01") + offset) else earliest_day
  last = @to.map(offset => day("04-01") + offset) else latest_day
  Span.between(first, last)
}

// Leaves out the housemates at these positions, which wrap around.
pub fn leaving_out(bill: Bill, house: House, picks: [u8]) -> Bill {
  if house.people.is_empty() or bill.kind == :rent { return bill }
  Bill { ..bill, left_out: picks.map(pick => house.people[pick % house.people.size].id) }
}

pub type Picks = List<u8> where it.size <= 3

// One housemate: a room that they hold throughout, their other stays, and a party on April 10.
pub data RowSketch { room: u8?, stays: List<StaySketch>, party: PartySize } where stays.size <= 4
pub data StaySketch { kind: StayKind, room: u8, from: Offset, to: Offset }
pub type PartySize = Int where 0 <= it <= 20

pub fn HouseSketch.house(self, bills: List<Bill> = []) -> House {
  people = List.filled_by(@rows.size, i => Person { id: Id(1100 + i), name: "Housemate {i}" })
  rooms = List.filled_by(@rooms.size, i => Room {
    id: Id(1200 + i),
    name: "Room {i}",
    size: @rooms[i].size,
    span: @rooms[i].span(),
  })

  var stays = List<Stay>()
  for i, row in @rows { stays += row.stays_of(people[i].id, rooms) }

  House { ..house_with(stays, bills: bills), people, rooms, empty_room_rule: @rule }
}

fn RowSketch.stays_of(self, person: Id, rooms: [Room]) -> List<Stay> {
  var stays = List.filled(@party, guest(person, "04-10", "04-10"))
  if @room is some(room) and not rooms.is_empty() {
    stays.push(tenancy(person, rooms[room % rooms.size].id))
  }

  for it in @stays {
    if it.kind == :tenancy and rooms.is_empty() { continue }
    room: Id? = if it.kind == :tenancy { rooms[it.room % rooms.size].id } else { none }
    stays.push(Stay {
      id: unsaved,
      kind: it.kind,
      person,
      room,
      span: around_april(it.from, it.to),
    })
  }

  stays
}

pub fn around_april(from: Offset, to: Offset) -> Span {
  Span.between(day("04-01") + from, day("04-01") + to)
}

// The rooms get these sizes, in the order that they were added.
pub fn resized(house: House, sizes: [RoomSize]) -> House {
  House {
    ..house,
    rooms: List.filled_by(sizes.size, i => Room { ..house.rooms[i], size: sizes[i] }),
  }
}

pub const box_room: Id = 7

// April's rent is $900. The rooms have sizes 50, 30 and 20, and Box has 25 from the 11th to the
// 20th.
pub fn house_with_box(stays: [Stay], rule: EmptyRoomRule = :tenants_pay) -> House {
  house = resized(house_with(stays, bills: [april_bill(:rent, 900)]), [50, 30, 20])
  room = Room { id: box_room, name: "Box", size: 25, span: span("04-11", "04-20") }
  House { ..house, rooms: house.rooms + [room], empty_room_rule: rule }
}
