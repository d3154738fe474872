import ./helpers {
  ana, ben, box_room, cy, everyone, house_with, house_with_box, span, tenancy, tv_bill,
}
import ./house { Person }

test "a bill is stale if someone whom it leaves out may now be somebody else" {
  seen = house_with(everyone())
  id = each(cy, ben)
  people = seen.people.map(it => if it.id == id { Person { id, name: "Di" } } else { it })
  expect is_stale(:put_bill(tv_bill()), seen, House { ..seen, people }) == (id == cy)
}

test "a new first day is stale if the room has become, or stopped being, that tenancy's own" {
  own = tenancy(ana, box_room, first: "04-11")
  (alone, shared) = (house_with_box([own]), house_with_box([own, tenancy(ben, box_room)]))
  first = each("04-11", "04-15")
  change = Change.put_stay(Stay { ..alone.stays[0], span: span(first, "04-30") })
  expect is_stale(change, alone, shared) == (first == "04-15")
  expect is_stale(change, shared, alone) == (first == "04-15")
}
