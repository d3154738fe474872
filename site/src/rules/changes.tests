import ./helpers {
  ana, april_bill, ben, box_room, cy, day, everyone, house_with, house_with_box, large, medium,
  small, span, tenancy, trip, tv_bill,
}
import ./sketches { HouseSketch, Offset, around_april }

fn after(house: House, change: Change) -> House {
  changed(house, change) else panic("it was refused")
}

test "moving in adds the housemate, the room and the tenancy together" {
  (person, room) = (Person { id: unsaved, name: "Di" }, Room { id: unsaved, name: "Loft", size: 9 })
  house = after(House("Ours"), :move_in(person, room, span("04-01", "04-30")))
  expect house.people == [Person { ..person, id: 1 }]
  expect house.rooms == [Room { ..room, id: 2, span: Span.onward(day("04-01")) }]
  expect house.stays == [Stay { ..tenancy(1, 2, first: "04-01", last: "04-30"), id: 3 }]
}

test "moving in to a room that's already there leaves its dates alone" {
  (before, person) = (house_with_box([]), Person { id: unsaved, name: "Di" })
  expect after(before, :move_in(person, before.rooms[3], span("04-16", "04-25"))).rooms
    == before.rooms
}

test "housemates stay in the order that they were added, which decides a tied cent" {
  var house = after(house_with([]), :put_person(Person { id: unsaved, name: "Abe" }))
  house = after(after(house, :put_person(Person { id: ana, name: "Zoe" })), :remove(ben))
  expect house.people.map(person => person.name) == ["Zoe", "Cy", "Abe"]
}

test "changing rooms leaves no gap and no overlap" {
  before = house_with([tenancy(ana, large)])
  house = after(before, :change_rooms(before.stays[0], small, day("04-16")))
  expect house.stays.map(stay => (stay.room else unsaved, stay.span))
    == [(large, span("01-01", "04-15")), (small, Span.onward(day("04-16")))]
}

test "rooms can only be changed during the tenancy, after its first day" {
  house = house_with([tenancy(ana, large, first: "04-01", last: "04-30")])
  expect changed(house, :change_rooms(house.stays[0], small, day(each("03-31", "04-01", "05-01"))))
    is none
  expect changed(house, :change_rooms(house.stays[0], small, day(each("04-02", "04-30"))))
    is not none
}

test "removing a housemate takes their spans and repayments, but keeps the bills that they paid" {
  var house = house_with(everyone(), bills: [april_bill(:usage, 30, paid_by: ana)])
  repaid = Repayment {
    id: unsaved,
    from: :housemate(ben),
    to: :housemate(ana),
    amount: 10,
    day: day("05-01"),
  }

  house = after(after(house, :put_repayment(repaid)), :remove(ana))
  expect house.stays.map(stay => stay.person) == [ben, cy] and house.repayments.is_empty()
  expect house.bills.size == 1 and house.bills[0].paid_by is none
}

test "removing a housemate who's left out keeps the bill, and the others who are left out" {
  house = house_with(everyone(), bills: [Bill { ..tv_bill(paid_by: cy), left_out: [ana, cy] }])
  expect after(house, :remove(cy)).bills == [Bill { ..tv_bill(), id: 1000, left_out: [ana] }]
  expect after(house, :remove(ben)).bills == house.bills
}

test "removing a room takes only its tenancies" {
  house = after(house_with(everyone() + [trip(ben, "04-01", "04-02")]), :remove(medium))
  expect house.stays.map(stay => stay.id) == [10, 12, 13]
}

test "a span for a housemate who has gone is refused" {
  house = after(house_with(everyone()), :remove(ana))
  expect changed(house, :put_stay(trip(ana, "04-01", "04-02"))) is none
}

test "moving in to a house from a file that has used up its ids is refused" {
  (person, room) = (Person { id: unsaved, name: "Di" }, Room { id: unsaved, name: "Loft", size: 9 })
  house = House { ..House("Ours"), next_id: Id.max_value() - 1 }
  expect changed(house, :move_in(person, room, span("04-01", "04-30"))) is none
}

fn with_newcomer(house: House, room: Room, span: Span) -> House {
  after(house, :move_in(Person { id: unsaved, name: "Di" }, room, span))
}

test "in any house, removing a newcomer leaves it as if they had never been added" (
  sketch: HouseSketch,
  from: Offset,
  to: Offset,
) {
  before = sketch.house(bills: [april_bill(:rent, 900)])
  house = with_newcomer(before, before.typical_room("Loft"), around_april(from, to))
  expect after(house, :remove(before.next_id)) == House { ..before, next_id: house.next_id }
}

test "in any house, correcting a newcomer's dates is the same as adding them with those" (
  sketch: HouseSketch,
  mistaken: (Offset, Offset),
  right: (Offset, Offset),
) {
  (before, span) = (sketch.house(), around_april(right.0, right.1))
  room = before.typical_room("Loft")
  house = with_newcomer(before, room, around_april(mistaken.0, mistaken.1))
  corrected = Stay { ..house.stays[before.stays.size], span }
  added = with_newcomer(before, room, span)
  expect after(house, :put_stay(corrected)) == added
  if span.length() > 1 {
    change = Change.change_rooms(corrected, house.rooms[0].id, span.last)
    expect after(house, change) == after(added, change)
  }
}

test "removing anyone takes just the rooms whose one tenancy is theirs and has the same first day" (
  sketch: HouseSketch,
  starts: List<u8>,
) {
  // Rooms are given tenancies' first days, which they would seldom have by chance.
  var house = sketch.house()
  for start in starts {
    stay = copy house.stays.filter(it => it.kind == :tenancy).get(start % 8) else continue
    for edit room in house.rooms {
      if stay.room == room.id { room.span = Span.onward(stay.span.first) }
    }
  }

  for person in house.people {
    left = after(house, :remove(person.id))
    expect left.stays == house.stays.filter(it => it.person != person.id)
    expect left.rooms == house.rooms.filter(
      room => house.stays.filter(it => it.room == room.id).map(it => (it.person, it.span.first))
        != [(person.id, room.span.first)]
    )
  }
}

test "a room stays as it is unless its one tenancy, with the same first day, keeps it and moves" {
  own = tenancy(ana, box_room, first: "04-11")
  later = Stay { ..tenancy(ana, box_room, first: "04-15"), id: 10 }
  (stays, change): (List<Stay>, Change) = each(
    ([own, tenancy(ben, box_room, first: "06-01")], :put_stay(later)),
    ([tenancy(ana, box_room, first: "04-12")], :put_stay(later)),
    ([own], :put_stay(Stay { ..later, room: small })),
    ([own], :put_stay(Stay { ..later, kind: :trip, room: none })),
    ([own], :put_stay(Stay { ..later, id: unsaved })),
    ([own], :set_span(10, later.span)),
    ([own], :remove(10)),
  )
  expect after(house_with_box(stays), change).rooms == house_with_box(stays).rooms
}

test "an own room keeps its last day, unless the new first day is after it" {
  house = house_with_box([tenancy(ana, box_room, first: "04-11")])
  (first, last) = each(("04-02", "04-20"), ("04-20", "04-20"), ("05-01", "05-01"))
  edited = Stay { ..house.stays[0], span: Span.onward(day(first)) }
  expect after(house, :put_stay(edited)).rooms[3].span == span(first, last)
}

test "an undated room is nobody's own, even for a tenancy from the calendar's first day" {
  house = house_with([tenancy(ana, large, first: "2000-01-01")])
  change: Change = each(:remove(ana), :put_stay(Stay { ..tenancy(ana, large), id: 10 }))
  expect after(house, change).rooms == house.rooms
}
