// Everything that the housemates have entered. All the shares are worked out from one of these.
import json { Json }
import ./days { Day, Span, whole_calendar }
import ./meter { Meter, Period, are_periods_of, used_in }

pub type Id = u32

// The id of something that hasn't been put in a house yet.
pub const unsaved: Id = 0

pub type Money = Decimal(2)

pub type Amount = Money
  where 0.01 <= it <= 9_999_999.99, "Enter an amount from 0.01 to 9,999,999.99."

// The style sheet has this many colors for housemates.
pub const color_count = 10
pub type Color = Int where 0 <= it < color_count

pub data Person { key id: Id, name: Text, color: Color = 0 }

// Only the ratio between sizes matters, so they can be floor areas, points or advertised rents.
pub type RoomSize = Int where 1 <= it <= 999_999, "Enter a whole number from 1 to 999,999."

// A room counts toward the rent on the days of its span, and on any other when someone holds it.
pub data Room { key id: Id, name: Text, size: RoomSize, span: Span = whole_calendar }

pub fn Room.has_dates(self) -> Bool { @span != whole_calendar }

pub fn total_size(rooms: [Room]) -> Size { rooms.sum(room => room.size) }

pub table StayKind | title: Str {
  tenancy          | "Tenancy"
  trip             | "Trip"
  guest            | "Guest"
}

// A span on a housemate's row. For a guest, `person` is the host.
pub data Stay {
  key id: Id,
  kind: StayKind,
  person: Id,
  span: Span,
  room: Id? = none,
  label: Text = "",
} where (kind == :tenancy) == (room is not none)

pub table BillKind | title: Str | follows: Str {
  rent             | "Rent"     | "rooms held"
  standing         | "Standing" | "tenancy"
  usage            | "Usage"    | "nights at home"
}

// How usage is spread over the nights.
pub table Spread | title: Str {
  by_day         | "Every day costs the same"
  by_sleepers    | "Every sleeper’s night costs the same"
}

// Without a `paid_by`, everyone pays their own share directly, so nobody is owed anything.
pub data Bill {
  key id: Id,
  kind: BillKind,
  name: Text,
  amount: Amount,
  span: Span,
  paid_by: Id? = none,
  // This is included in the amount.
  standing_part: Amount? = none,
  spread: Spread = :by_day,
  meter: Meter? = none,
  // The housemates who don't share it. So anyone who's added later does.
  left_out: List<Id> = [],
}
  where (standing_part is none or (standing_part is some(part) and part < amount))
    and (kind == :usage or (standing_part is none and spread == :by_day and meter is none))
    and (kind != :rent or left_out.is_empty())

// The cents that are divided by the bill's own kind, which are all but any standing part.
pub fn Bill.main_cents(self) -> Size {
  claim result > 0 and result + (@standing_part?.units else 0) == @amount.units

  @amount.units - (@standing_part?.units else 0)
}

// Without readings, a bill is one period, and how much that used makes no difference.
pub fn Bill.periods(self) -> List<Period> {
  claim are_periods_of(result, @span) and used_in(result) > 0
  claim if @meter is some(meter) { result == meter.periods(@span) } else { result.size == 1 }

  meter = @meter else return [Period { span: @span, used: 1 }]
  meter.periods(@span)
}

// The landlord is charged for whatever no housemate is.
pub type Payer = housemate(Id) | landlord
pub const landlord_name = "Landlord"

// One repayment may cover many bills, so it can be far larger than any of them.
pub type RepaidAmount = Money where 0.01 <= it <= 9_999_999_999_999.99
pub data Repayment { key id: Id, from: Payer, to: Payer, amount: RepaidAmount, day: Day }

pub type EmptyRoomRule = tenants_pay | landlord_pays

// All of these have a hundred cents to the unit.
pub type Currency =
  | usd
  | eur
  | gbp
  | aud
  | brl
  | cad
  | chf
  | czk
  | dkk
  | inr
  | mxn
  | nok
  | nzd
  | pln
  | sek
  | sgd
  | zar

pub fn Currency.code(self) -> Text { @name.upper_ascii() }

pub data House {
  name: Text,
  people: List<Person>,
  rooms: List<Room>,
  stays: List<Stay>,
  bills: List<Bill>,
  repayments: List<Repayment> = [],
  empty_room_rule: EmptyRoomRule = :tenants_pay,
  currency: Currency = :usd,
  is_example: Bool = false,
  next_id: Id = 1,
}

pub House is Json

pub fn House.new(name: Str) -> House { House { name, people: [], rooms: [], stays: [], bills: [] } }

pub fn House.person(self, id: Id) -> read Person? { @people.first_where(person => person.id == id) }
pub fn House.room(self, id: Id) -> read Room? { @rooms.first_where(room => room.id == id) }
pub fn House.stay(self, id: Id) -> read Stay? { @stays.first_where(stay => stay.id == id) }
pub fn House.bill(self, id: Id) -> read Bill? { @bills.first_where(bill => bill.id == id) }

pub fn House.has_rent(self) -> Bool { @bills.any(bill => bill.kind == :rent) }

// The day is between the room's dates, and nobody holds it then.
pub fn House.stands_empty(self, room: Room, day: Day) -> Bool {
  room.span.has(day) and not @stays.any(it => it.room == room.id and it.span.has(day))
}

// A new room, of the average size.
pub fn House.typical_room(self, name: Str) -> Room {
  size = if @rooms.is_empty() { 10 } else { @rooms.sum(room => room.size) / @rooms.size }
  Room { id: unsaved, name, size }
}

pub fn House.newest_id(self) -> Id { @next_id - 1 }

// Every list of shares or balances is in this order: the housemates, and then the landlord.
pub fn House.payers(self) -> List<Payer> {
  claim result.size == @people.size + 1 and result[@people.size] == :landlord
  claim every i, person in @people { result[i] == :housemate(person.id) }

  @people.map(person => Payer.housemate(person.id)) + [Payer.landlord]
}

// No two things share an id, and nothing names a housemate or a room that isn't there.
pub fn House.is_sound(self) -> Bool {
  ids = @people.map(it => it.id)
    + @rooms.map(it => it.id)
    + @stays.map(it => it.id)
    + @bills.map(it => it.id)
    + @repayments.map(it => it.id)
  payers = @payers()

  Set.of(ids).size == ids.size
    and unsaved < @next_id < Id.max_value()
    and ids.all(id => unsaved < id < @next_id)
    and @stays.all(stay => @person(stay.person) is not none)
    and @stays.filter_map(stay => stay.room).all(id => @room(id) is not none)
    and @bills.filter_map(bill => bill.paid_by).all(id => @person(id) is not none)
    and @bills.all(bill => bill.left_out.all(id => @person(id) is not none))
    and @repayments.all(paid => payers.has(paid.from) and payers.has(paid.to))
}

// Reads a house that was saved in the browser or in a file.
pub fn read_house(text: Str) -> House? {
  house = try json.try_decode<House>(text)
  if house.is_sound() { house } else { none }
}
