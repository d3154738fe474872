import ./helpers { ana, april_bill, everyone, house_with, house_with_box, span, tenancy, trip }

test "a saved house reads back" {
  house = house_with(everyone() + [trip(ana, "04-02", "04-05")], bills: [
    april_bill(:rent, 10.01, paid_by: ana),
  ])
  expect read_house(json.encode(house)) == house
}

test "a room that was saved before rooms had dates has no limits" {
  text = """
    \{"name": "Old", "people": [], "rooms": [\{"id": 1, "name": "Loft", "size": 9}],
    "stays": [], "bills": [], "next_id": 2}
    """
  house = read_house(text) else panic("it was refused")
  expect house.rooms[0].span == span("2000-01-01", "2099-12-31")
}

test "a room's dates read back" {
  expect read_house(json.encode(house_with_box([]))) == house_with_box([])
}

test "a file that isn't a house is refused" (text: Text) {
  expect read_house(text) is none
  expect read_house(each("", "\{}", "[]", `{"name": "package"}`)) is none
}

test "a house that names something missing, or repeats an id, is refused" {
  sound = house_with(everyone())
  damaged = each(
    house_with([trip(99, "04-02", "04-05")]),
    house_with([tenancy(ana, 99)]),
    house_with([], bills: [april_bill(:rent, 1, paid_by: 99)]),
    House { ..sound, people: sound.people + sound.people },
    House { ..sound, next_id: 12 },
  )
  expect read_house(json.encode(damaged)) is none
}

test "a file is damaged if a standing part isn't less than the amount, or isn't on a usage bill" {
  bill = Bill { ..april_bill(:usage, 90), standing_part: 89.99 }
  text = json.encode(house_with([], bills: [bill]))
  expect read_house(text) == house_with([], bills: [bill])
  (from, to) =
    each(("89.99", "90"), ("89.99", "0"), (`"usage"`, `"rent"`), (`"usage"`, `"standing"`))
  expect read_house(text.replace(from, to)) is none
}
