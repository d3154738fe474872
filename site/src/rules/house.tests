import ./helpers {
  ana, april_bill, everyone, house_with, house_with_box, span, tenancy, trip, tv_bill,
}
import ./sketches { UtilitySketch }

test "a saved house reads back" {
  house = house_with(everyone() + [trip(ana, "04-02", "04-05")], bills: [
    april_bill(:rent, 10.01, paid_by: ana),
  ])
  expect read_house(json.encode(house)) == house
}

test "a room that was saved before rooms had dates has no limits" {
  text = """
    \{"name": "Old", "people": [], "rooms": [\{"id": 1, "name": "Loft", "size": 9}],
    "stays": [], "bills": [], "next_id": 2}
    """
  house = read_house(text) else panic("it was refused")
  expect house.rooms[0].span == span("2000-01-01", "2099-12-31")
}

test "a room's dates read back" {
  expect read_house(json.encode(house_with_box([]))) == house_with_box([])
}

test "a file that isn't a house is refused" (text: Text) {
  expect read_house(text) is none
  expect read_house(each("", "\{}", "[]", `{"name": "package"}`)) is none
}

test "a house that names something missing, or repeats an id, is refused" {
  sound = house_with(everyone())
  damaged = each(
    house_with([trip(99, "04-02", "04-05")]),
    house_with([tenancy(ana, 99)]),
    house_with([], bills: [april_bill(:rent, 1, paid_by: 99)]),
    house_with([], bills: [Bill { ..tv_bill(), left_out: [ana, 99] }]),
    house_with([], bills: [Bill { ..tv_bill(), left_out: [sound.rooms[0].id] }]),
    House { ..sound, people: sound.people + sound.people },
    House { ..sound, next_id: 12 },
  )
  expect read_house(json.encode(damaged)) is none
}

test "a file is damaged if a standing part isn't less than the amount, or isn't on a usage bill" {
  bill = Bill { ..april_bill(:usage, 90), standing_part: 89.99 }
  text = json.encode(house_with([], bills: [bill]))
  expect read_house(text) == house_with([], bills: [bill])
  (from, to) =
    each(("89.99", "90"), ("89.99", "0"), (`"usage"`, `"rent"`), (`"usage"`, `"standing"`))
  expect read_house(text.replace(from, to)) is none
}

test "a bill that was saved before utility bills has none of their options, and leaves nobody out" {
  text = """
    \{"name": "Old", "people": [], "rooms": [], "stays": [], "next_id": 2, "bills": [
    \{"id": 1, "kind": "usage", "name": "April usage", "amount": 300.00,
    "span": \{"first": 20909, "last": 20938}}]}
    """
  expect read_house(text)?.bills == [Bill { ..april_bill(:usage, 300), id: 1 }]
}

test "who's left out reads back, but a file that leaves someone out of rent is damaged" {
  house = house_with([], bills: [tv_bill()])
  expect read_house(json.encode(house)) == house
  expect read_house(json.encode(house).replace(`"standing"`, `"rent"`)) is none
}

test "a utility bill reads back" (utility: UtilitySketch) {
  house = house_with([], bills: [utility.bill()])
  expect read_house(json.encode(house)) == house
}

// April 11 is day 20919, and the bill ends on day 20938.
fn with_meter(meter: Str, kind: Str = "usage") -> House? {
  text = json.encode(house_with([], bills: [april_bill(:usage, 90)]))
  read_house(text.replace(`"kind":"usage"`, `"kind":"` + kind + `","meter":` + meter))
}

fn with_readings(dated: [(Int, Int)]) -> House? {
  items = dated.map(((day, value)) => json.fill(`{"day": ?, "value": ?}`, day, value))
  with_meter(`{"opening": 1000, "closing": 1300, "dated": [` + items.join(",") + "]}")
}

test "a file is damaged if its readings break a rule, whether they count or not" {
  expect with_meter(`{"opening": 0, "closing": 99999999}`) is not none
  expect with_meter(`{"opening": 0, "closing": 1}`, kind: "rent") is none
  for meter in [
    `{"opening": 1000, "closing": 1000}`,
    `{"opening": 1000}`,
    `{"closing": 1000}`,
    `{"opening": -1, "closing": 1}`,
    `{"opening": 0, "closing": 99999999.001}`,
    `{"opening": 0, "closing": 1.0001}`,
    `{"dated": [{"day": 20919, "value": 1}]}`,
  ] {
    expect with_meter(meter) is none
  }

  day = each(20_919, 30_000)
  expect with_readings([(day, 1000), (day + 1, 1000), (day + 2, 1300)]) is not none
  expect with_readings([(day, 999)]) is none
  expect with_readings([(day, 1301)]) is none
  expect with_readings([(day, 1200), (day, 1200)]) is none
  expect with_readings([(day, 1200), (day + 10, 1100)]) is none
  expect with_readings([(day + 10, 1100), (day, 1200)]) is none
}
