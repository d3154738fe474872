// Who was there on a day, and which rooms counted.
import ./days { Day, Span }
import ./house { BillKind, House, Id, Room, Stay, StayKind }

// One housemate on one day.
pub data Presence { is_tenant: Bool, rooms: List<Id> = [], is_away: Bool = false, guests: u32 = 0 }
  where is_tenant or (rooms.is_empty() and guests == 0)

pub fn Presence.is_home(self) -> Bool { @is_tenant and not @is_away }

// A guest counts for their host, even if the host is away.
pub fn Presence.sleepers(self) -> Size {
  claim result == @guests + if @is_tenant and not @is_away { 1 } else { 0 }

  Size(@guests) + if @is_home() { 1 } else { 0 }
}

// Each housemate's presence, with only the facts that this kind of bill goes by. So a trip can't
// reach the rent, and doesn't cut its breakdown into more stretches. Those who are left out are
// listed as if they didn't live here.
pub fn roll_call(house: House, kind: BillKind, day: Day, left_out: [Id] = []) -> List<Presence> {
  claim result.size == house.people.size
  claim every i, person in house.people {
    if left_out.has(person.id) {
      result[i] == Presence { is_tenant: false }
    } else {
      describes(result[i], house, kind, person.id, day)
    }
  }

  claim every i, person in house.people {
    if kind == :rent and not left_out.has(person.id) {
      result[i].rooms == rooms_in(stays_on(house, :tenancy, day), person.id)
    } else {
      result[i].rooms.is_empty()
    }
  }

  tenancies = stays_on(house, :tenancy, day)
  trips = stays_on(house, :trip, day)
  guests = stays_on(house, :guest, day)
  house.people.map(person => {
    if left_out.has(person.id) { return Presence { is_tenant: false } }
    is_tenant = tenancies.any(stay => stay.person == person.id)
    match kind {
      :rent => Presence { is_tenant, rooms: rooms_of(person.id, tenancies) }
      :standing => Presence { is_tenant }
      :usage => Presence {
        is_tenant,
        is_away: is_tenant and trips.any(stay => stay.person == person.id),
        guests: if is_tenant { u32(guests.count(stay => stay.person == person.id)) } else { 0 },
      }
    }
  })
}

// The rooms that share a day of this kind of bill, given that day's roll. Only rent goes by rooms.
pub fn counted_rooms(house: House, kind: BillKind, day: Day, roll: [Presence]) -> List<Room> {
  if kind != :rent { return [] }
  house.rooms.filter(room => room.span.has(day) or roll.any(it => it.rooms.has(room.id)))
}

pub fn rooms_on(house: House, day: Day) -> List<Room> {
  counted_rooms(house, :rent, day, roll_call(house, :rent, day))
}

// A room counts between its dates, and on any day when someone holds it, and on no other.
pub proof fn rooms_count_when_dated_or_held(house: House, day: Day) {
  require roll_call(house, :rent, day) returns _
  claim counted_rooms(house, :rent, day, roll_call(house, :rent, day)) == house.rooms.filter(
    room => room.span.first <= day <= room.span.last
      or any person in house.people { holds(house, person.id, room.id, day) }
  )

  // The prover needs a long search without this.
  roll = roll_call(house, :rent, day)
  prove every room in house.rooms {
    roll.any(it => it.rooms.has(room.id))
      == any person in house.people { holds(house, person.id, room.id, day) }
  }
}

pub fn stays_on(house: House, kind: StayKind, day: Day) -> List<Stay> {
  claim result == house.stays.filter(it => it.kind == kind and it.span.first <= day <= it.span.last)

  house.stays.filter(stay => stay.kind == kind and stay.span.has(day))
}

pub fn days_without_tenancy(house: House, person: Id, span: Span) -> Size {
  tenancies = house.stays.filter(stay => stay.kind == :tenancy and stay.person == person)
  days = List.filled_by(span.length(), i => span.first + i)
  days.count(day => not tenancies.any(stay => stay.span.has(day)))
}

fn rooms_of(person: Id, tenancies: [Stay]) -> List<Id> {
  claim result == rooms_in(tenancies, person)
  claim every room: Id {
    result.has(room) == any stay in tenancies { stay.person == person and stay.room == room }
  }

  tenancies.filter_map(stay => if stay.person == person { stay.room } else { none })
}

pub spec fn rooms_in(tenancies: [Stay], person: Id) -> [Id] {
  tenancies.filter_map(stay => if stay.person == person { stay.room } else { none })
}

pub spec fn has_stay(house: House, kind: StayKind, person: Id, day: Day) -> Bool {
  any stay in house.stays {
    stay.kind == kind and stay.person == person and stay.span.first <= day <= stay.span.last
  }
}

pub spec fn holds(house: House, person: Id, room: Id, day: Day) -> Bool {
  any stay in house.stays {
    stay.room == room and stay.person == person and stay.span.first <= day <= stay.span.last
  }
}

pub spec fn describes(it: Presence, house: House, kind: BillKind, person: Id, day: Day) -> Bool {
  guests = stays_on(house, :guest, day).count(stay => stay.person == person)
  it.is_tenant == has_stay(house, :tenancy, person, day)
    and it.is_away == (kind == :usage and it.is_tenant and has_stay(house, :trip, person, day))
    and it.guests == (if kind == :usage and it.is_tenant { guests } else { 0 })
    and (kind != :rent or every room: Id { it.rooms.has(room) == holds(house, person, room, day) })
}
