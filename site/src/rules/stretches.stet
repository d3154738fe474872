// Cuts a span into stretches of days in which nothing changes.
import ./daily { add_each, charge_day, follows_nights, whole_day }
import ./days { Day, Span }
import ./house { BillKind, House }
import ./presence { Presence, roll_call }

// `parts` is how much of these days each payer is charged for, where a day is `whole_day` parts.
pub data Stretch { span: Span, roll: List<Presence>, parts: List<Size> }

// A stretch of one day for each day of the span.
pub fn single_days(house: House, kind: BillKind, span: Span) -> List<Stretch> {
  claim result.size == span.length()
  claim every i, it in result {
    it.span.first == span.first + i and is_one_day(it, house, kind)
  }

  var days = List<Stretch>()
  for day in span.first..=span.last {
    roll = roll_call(house, kind, day)

    // Most days are like the one before, and needn't be worked out again.
    parts = if days.last() is some(before) and before.roll == roll {
      copy before.parts
    } else {
      charge_day(kind, roll, house.rooms, house.empty_room_rule)
    }

    days.push(Stretch { span: Span { first: day, last: day }, roll, parts })
  }

  days
}

pub spec fn is_one_day(it: Stretch, house: House, kind: BillKind) -> Bool {
  it.span.first == it.span.last
    and roll_call(house, kind, it.span.first) returns _
    and it.roll == roll_call(house, kind, it.span.first)
    and charge_day(kind, it.roll, house.rooms, house.empty_room_rule) returns _
    and it.parts == charge_day(kind, it.roll, house.rooms, house.empty_room_rule)
    and it.parts.size == house.people.size + 1
    and it.parts.sum() == whole_day
    and (kind != :usage or follows_nights(it.parts, it.roll))
}

// Joins the days that follow each other and have the same roll.
pub fn joined(days: [Stretch], payer_count: Size) -> List<Stretch> {
  require every day in days { day.parts.size == payer_count }
  claim every it in result { it.parts.size == payer_count }
  claim every payer in 0..payer_count { parts_of(payer, result) == parts_of(payer, days) }

  var stretches = List<Stretch>()
  for day in days {
    if edit stretches.last() is some(latest) and latest.roll == day.roll {
      latest.span.last = day.span.last
      add_each(edit latest.parts, day.parts)
    } else {
      stretches.push(day)
    }
  }

  stretches
}

pub spec fn parts_of(payer: Int, stretches: [Stretch]) -> Int {
  stretches.sum(it => it.parts.get(payer) else 0)
}

pub fn stretches_of(house: House, kind: BillKind, span: Span) -> List<Stretch> {
  joined(single_days(house, kind, span), house.people.size + 1)
}
