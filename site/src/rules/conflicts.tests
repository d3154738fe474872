import ./helpers { ben, cy, everyone, house_with, tv_bill }
import ./house { Person }

test "a bill is stale if someone whom it leaves out may now be somebody else" {
  seen = house_with(everyone())
  id = each(cy, ben)
  people = seen.people.map(it => if it.id == id { Person { id, name: "Di" } } else { it })
  expect is_stale(:put_bill(tv_bill()), seen, House { ..seen, people }) == (id == cy)
}
