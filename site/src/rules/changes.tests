import ./helpers {
  after, ana, april_bill, ben, cy, day, everyone, house_with, house_with_box, large, medium, small,
  span, tenancy, trip, tv_bill,
}

test "moving in adds the housemate, the room and the tenancy together" {
  (person, room) = (Person { id: unsaved, name: "Di" }, Room { id: unsaved, name: "Loft", size: 9 })
  house = after(House("Ours"), :move_in(person, room, span("04-01", "04-30")))
  expect house.people == [Person { ..person, id: 1 }]
  expect house.rooms == [Room { ..room, id: 2, span: Span.onward(day("04-01")) }]
  expect house.stays == [Stay { ..tenancy(1, 2, first: "04-01", last: "04-30"), id: 3 }]
}

test "moving in to a room that's already there leaves its dates alone" {
  (before, person) = (house_with_box([]), Person { id: unsaved, name: "Di" })
  expect after(before, :move_in(person, before.rooms[3], span("04-16", "04-25"))).rooms
    == before.rooms
}

test "housemates stay in the order that they were added, which decides a tied cent" {
  var house = after(house_with([]), :put_person(Person { id: unsaved, name: "Abe" }))
  house = after(after(house, :put_person(Person { id: ana, name: "Zoe" })), :remove(ben))
  expect house.people.map(person => person.name) == ["Zoe", "Cy", "Abe"]
}

test "changing rooms leaves no gap and no overlap" {
  before = house_with([tenancy(ana, large)])
  house = after(before, :change_rooms(before.stays[0], small, day("04-16")))
  expect house.stays.map(stay => (stay.room else unsaved, stay.span))
    == [(large, span("01-01", "04-15")), (small, Span.onward(day("04-16")))]
}

test "rooms can only be changed during the tenancy, after its first day" {
  house = house_with([tenancy(ana, large, first: "04-01", last: "04-30")])
  expect changed(house, :change_rooms(house.stays[0], small, day(each("03-31", "04-01", "05-01"))))
    is none
  expect changed(house, :change_rooms(house.stays[0], small, day(each("04-02", "04-30"))))
    is not none
}

test "removing a housemate takes their spans and repayments, but keeps the bills that they paid" {
  var house = house_with(everyone(), bills: [april_bill(:usage, 30, paid_by: ana)])
  repaid = Repayment {
    id: unsaved,
    from: :housemate(ben),
    to: :housemate(ana),
    amount: 10,
    day: day("05-01"),
  }

  house = after(after(house, :put_repayment(repaid)), :remove(ana))
  expect house.stays.map(stay => stay.person) == [ben, cy] and house.repayments.is_empty()
  expect house.bills.size == 1 and house.bills[0].paid_by is none
}

test "removing a housemate who's left out keeps the bill, and the others who are left out" {
  house = house_with(everyone(), bills: [Bill { ..tv_bill(paid_by: cy), left_out: [ana, cy] }])
  expect after(house, :remove(cy)).bills == [Bill { ..tv_bill(), id: 1000, left_out: [ana] }]
  expect after(house, :remove(ben)).bills == house.bills
}

test "removing a room takes only its tenancies" {
  house = after(house_with(everyone() + [trip(ben, "04-01", "04-02")]), :remove(medium))
  expect house.stays.map(stay => stay.id) == [10, 12, 13]
}

test "a span for a housemate who has gone is refused" {
  house = after(house_with(everyone()), :remove(ana))
  expect changed(house, :put_stay(trip(ana, "04-01", "04-02"))) is none
}

test "moving in to a house from a file that has used up its ids is refused" {
  (person, room) = (Person { id: unsaved, name: "Di" }, Room { id: unsaved, name: "Loft", size: 9 })
  house = House { ..House("Ours"), next_id: Id.max_value() - 1 }
  expect changed(house, :move_in(person, room, span("04-01", "04-30"))) is none
}
