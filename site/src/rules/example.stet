// The house that a first visit shows. It covers this month and the two before.
import ./days { Day, Span, earliest_day, month_of }
import ./house { Amount, Bill, BillKind, House, Id, Person, Room, Stay }

const maya: Id = 1
const jonas: Id = 2
const priya: Id = 3
const theo: Id = 4
const garden_room: Id = 5
const attic: Id = 6
const box_room: Id = 7

pub fn example_house(today: Day) -> House {
  // A device whose clock has been reset may be in the calendar's first month.
  start = month_of(today, offset: -2).first
  months = [month_of(start), month_of(start, offset: 1), month_of(start, offset: 2)]
  House {
    name: "14 Alder Road",
    people: [
      Person { id: maya, name: "Maya", color: 0 },
      Person { id: jonas, name: "Jonas", color: 1 },
      Person { id: priya, name: "Priya", color: 2 },
      Person { id: theo, name: "Theo", color: 3 },
    ],
    rooms: [
      Room { id: garden_room, name: "Garden room", size: 16 },
      Room { id: attic, name: "Attic", size: 14 },
      Room { id: box_room, name: "Box room", size: 10 },
    ],
    stays: stays(months),
    bills: bills(months),
    is_example: true,
    next_id: 30,
  }
}

// Jonas moves out, Priya takes his room, and Theo moves in to hers.
fn stays(months: [Span]) -> List<Stay> {
  start = months[0].first
  [
    tenancy(10, maya, garden_room, Span.onward(start)),
    tenancy(11, jonas, attic, dates(months, (0, 1), (1, 10))),
    tenancy(12, priya, box_room, dates(months, (0, 1), (1, 10))),
    tenancy(13, priya, attic, Span.onward(months[1].first + 10)),
    tenancy(14, theo, box_room, Span.onward(months[1].first + 20)),
    Stay {
      id: 15,
      kind: :trip,
      person: maya,
      label: "Lisbon",
      span: dates(months, (0, 9), (0, 22)),
    },
    Stay {
      id: 16,
      kind: :guest,
      person: priya,
      label: "Sam",
      span: dates(months, (1, 11), (1, 20)),
    },
    Stay {
      id: 17,
      kind: :trip,
      person: maya,
      label: "Family",
      span: dates(months, (2, 5), (2, 20)),
    },
    Stay {
      id: 18,
      kind: :trip,
      person: priya,
      label: "Hiking",
      span: dates(months, (2, 14), (2, 25)),
    },
    Stay {
      id: 19,
      kind: :trip,
      person: theo,
      label: "Hiking",
      span: dates(months, (2, 14), (2, 25)),
    },
  ]
}

fn bills(months: [Span]) -> List<Bill> {
  [
    bill(20, :rent, "Rent", 2100, months[0], none),
    bill(21, :rent, "Rent", 2100, months[1], none),
    bill(22, :rent, "Rent", 2100, months[2], none),
    bill(23, :standing, "Internet", 98, dates(months, (0, 12), (2, 11)), priya),
    bill(24, :usage, "Water", 86.15, dates(months, (0, 3), (1, 14)), jonas),
    bill(25, :usage, "Electricity", 312.47, dates(months, (0, 26), (2, 20)), maya),
  ]
}

// Each end is one of the months, and a day of that month.
fn dates(months: [Span], from: (Int, Int), to: (Int, Int)) -> Span {
  Span { first: months[from.0].first + from.1 - 1, last: months[to.0].first + to.1 - 1 }
}

fn tenancy(id: Id, person: Id, room: Id, span: Span) -> Stay {
  Stay { id, kind: :tenancy, person, room, span }
}

fn bill(id: Id, kind: BillKind, name: Str, amount: Amount, span: Span, paid_by: Id?) -> Bill {
  Bill { id, kind, name, amount, span, paid_by }
}

test "the example is sound, whatever today is" (today: Day) {
  expect example_house(today).is_sound()
}

expect example_house(earliest_day).is_sound()
