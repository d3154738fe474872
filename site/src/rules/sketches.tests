// The parameters of generated tests. Each sketch is drawn at random, and then made into a house, a
// stay or a bill around April.
import ./days { Span, earliest_day, latest_day }
import ./helpers { april_bill, day, guest, house_with, tenancy }
import ./house {
  Amount, Bill, EmptyRoomRule, House, Id, Money, Person, Room, RoomSize, Spread, Stay, StayKind,
  unsaved,
}
import ./meter { DatedReading, Meter, Units }

// Days from April 1. There are few, so that spans often overlap.
pub type Offset = Int where -3 <= it <= 33

pub fn around_april(from: Offset, to: Offset) -> Span {
  Span.between(day("04-01") + from, day("04-01") + to)
}

// A house has up to six housemates and five rooms. Whatever picks one of those is a position, which
// wraps around. With many more stays, their ids would run into the bills'.
pub data HouseSketch {
  people: List<PersonSketch>,
  rooms: List<RoomSketch>,
  stays: List<StaySketch>,
  rule: EmptyRoomRule,
} where people.size <= 6 and rooms.size <= 5 and stays.size <= 800

// A housemate may hold a room throughout, and have a party on April 10.
pub data PersonSketch { room: u8?, party: PartySize }
pub type PartySize = Int where 0 <= it <= 20

// A room of any size, which may have either of its dates, or both.
pub data RoomSketch { size: RoomSize, from: Offset?, to: Offset? }

pub data StaySketch { kind: StayKind, person: u8, room: u8, from: Offset, to: Offset }

pub fn HouseSketch.house(self, bills: List<Bill> = []) -> House {
  people = List.filled_by(@people.size, i => Person { id: Id(1100 + i), name: "Housemate {i}" })
  rooms = List.filled_by(@rooms.size, i => Room {
    id: Id(1200 + i),
    name: "Room {i}",
    size: @rooms[i].size,
    span: @rooms[i].span(),
  })

  var stays = List<Stay>()
  for i, person in @people { stays += person.stays(people[i].id, rooms) }

  stays += @stays.filter_map(it => it.stay(people, rooms))
  House { ..house_with(stays, bills: bills), people, rooms, empty_room_rule: @rule }
}

fn PersonSketch.stays(self, person: Id, rooms: [Room]) -> List<Stay> {
  var stays = List.filled(@party, guest(person, "04-10", "04-10"))
  if @room is some(room) and not rooms.is_empty() {
    stays.push(tenancy(person, rooms[room % rooms.size].id))
  }

  stays
}

fn RoomSketch.span(self) -> Span {
  first = @from.map(offset => day("04-01") + offset) else earliest_day
  last = @to.map(offset => day("04-01") + offset) else latest_day
  Span.between(first, last)
}

pub fn StaySketch.span(self) -> Span { around_april(@from, @to) }

// Returns none if the house has no housemate, or no room, to give it.
fn StaySketch.stay(self, people: [Person], rooms: [Room]) -> Stay? {
  if people.is_empty() or (@kind == :tenancy and rooms.is_empty()) { return none }
  room: Id? = if @kind == :tenancy { rooms[@room % rooms.size].id } else { none }
  Stay { id: unsaved, kind: @kind, person: people[@person % people.size].id, room, span: @span() }
}

// Any two of these add up to an amount.
pub type HalfAmount = Money where 0.01 <= it <= 4_999_999.99

// A usage bill, with or without each of its three options.
pub data UtilitySketch {
  usage: HalfAmount,
  standing: HalfAmount?,
  spread: Spread,
  meter: MeterSketch?,
}

// Each dated reading has a day, and what was used before it. Often that's nothing.
pub data MeterSketch { opening: u32, steps: List<(Offset, u32?)>, rest: u32? } where steps.size <= 5

pub fn UtilitySketch.bill(self, span: Span = april_bill(:usage, 1).span) -> Bill {
  Bill {
    ..april_bill(:usage, @usage + (@standing else 0)),
    span,
    standing_part: @standing.map(it => Amount(it)),
    spread: @spread,
    meter: @meter.map(it => it.meter()),
  }
}

pub fn MeterSketch.meter(self) -> Meter {
  var dated = List<DatedReading>(), total = Int(@opening)
  for (offset, used) in @steps.sorted_by(it => it.0) {
    if dated.last()?.day == day("04-01") + offset { continue }
    total += used else 0
    dated.push(DatedReading { day: day("04-01") + offset, value: Units.units(total) })
  }

  closing = max(total + (@rest else 0), Int(@opening) + 1)
  Meter { opening: Units.units(@opening), dated, closing: Units.units(closing) }
}

// Leaves out the housemates at these positions, which wrap around.
pub fn leaving_out(bill: Bill, house: House, picks: [u8]) -> Bill {
  if house.people.is_empty() or bill.kind == :rent { return bill }
  Bill { ..bill, left_out: picks.map(pick => house.people[pick % house.people.size].id) }
}

pub type Picks = List<u8> where it.size <= 3
