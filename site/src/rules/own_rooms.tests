import ./changes { Change }
import ./helpers {
  after, ana, april_bill, ben, box_room, day, house_with, house_with_box, large, small, span,
  tenancy,
}
import ./house { Person, unsaved }
import ./sketches { HouseSketch, Offset, around_april }

fn with_newcomer(house: House, room: Room, span: Span) -> House {
  after(house, :move_in(Person { id: unsaved, name: "Di" }, room, span))
}

test "in any house, removing a newcomer leaves it as if they had never been added" (
  sketch: HouseSketch,
  from: Offset,
  to: Offset,
) {
  before = sketch.house(bills: [april_bill(:rent, 900)])
  house = with_newcomer(before, before.typical_room("Loft"), around_april(from, to))
  expect after(house, :remove(before.next_id)) == House { ..before, next_id: house.next_id }
}

test "in any house, correcting a newcomer's dates is the same as adding them with those" (
  sketch: HouseSketch,
  mistaken: (Offset, Offset),
  right: (Offset, Offset),
) {
  (before, span) = (sketch.house(), around_april(right.0, right.1))
  room = before.typical_room("Loft")
  house = with_newcomer(before, room, around_april(mistaken.0, mistaken.1))
  corrected = Stay { ..house.stays[before.stays.size], span }
  added = with_newcomer(before, room, span)
  expect after(house, :put_stay(corrected)) == added
  if span.length() > 1 {
    change = Change.change_rooms(corrected, house.rooms[0].id, span.last)
    expect after(house, change) == after(added, change)
  }
}

test "removing anyone takes just the rooms whose one tenancy is theirs and has the same first day" (
  sketch: HouseSketch,
  starts: List<u8>,
) {
  // Rooms are given tenancies' first days, which they would seldom have by chance.
  var house = sketch.house()
  for start in starts {
    stay = copy house.stays.filter(it => it.kind == :tenancy).get(start % 8) else continue
    for edit room in house.rooms {
      if stay.room == room.id { room.span = Span.onward(stay.span.first) }
    }
  }

  for person in house.people {
    left = after(house, :remove(person.id))
    expect left.stays == house.stays.filter(it => it.person != person.id)
    expect left.rooms == house.rooms.filter(
      room => house.stays.filter(it => it.room == room.id).map(it => (it.person, it.span.first))
        != [(person.id, room.span.first)]
    )
  }
}

test "a room stays as it is unless its one tenancy, with the same first day, keeps it and moves" {
  own = tenancy(ana, box_room, first: "04-11")
  later = Stay { ..tenancy(ana, box_room, first: "04-15"), id: 10 }
  (stays, change): (List<Stay>, Change) = each(
    ([own, tenancy(ben, box_room, first: "06-01")], :put_stay(later)),
    ([tenancy(ana, box_room, first: "04-12")], :put_stay(later)),
    ([own], :put_stay(Stay { ..later, room: small })),
    ([own], :put_stay(Stay { ..later, kind: :trip, room: none })),
    ([own], :put_stay(Stay { ..later, id: unsaved })),
    ([own], :set_span(10, later.span)),
    ([own], :remove(10)),
  )
  expect after(house_with_box(stays), change).rooms == house_with_box(stays).rooms
}

test "an own room keeps its last day, unless the new first day is after it" {
  house = house_with_box([tenancy(ana, box_room, first: "04-11")])
  (first, last) = each(("04-02", "04-20"), ("04-20", "04-20"), ("05-01", "05-01"))
  edited = Stay { ..house.stays[0], span: Span.onward(day(first)) }
  expect after(house, :put_stay(edited)).rooms[3].span == span(first, last)
}

test "an undated room is nobody's own, even for a tenancy from the calendar's first day" {
  house = house_with([tenancy(ana, large, first: "2000-01-01")])
  change: Change = each(:remove(ana), :put_stay(Stay { ..tenancy(ana, large), id: 10 }))
  expect after(house, change).rooms == house.rooms
}
