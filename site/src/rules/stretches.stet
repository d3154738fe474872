// Cuts a span into stretches of days in which nothing changes.
import ./days { Day, Span }
import ./house { Bill, BillKind, House, Id, Room }
import ./meter { Period, periods_are_apart }
import ./presence { Presence, counted_rooms, roll_call }

part proofs/stretches

// `rooms` has those that count on these days, and `period` is a position in `Bill.periods`.
pub data Stretch { span: Span, roll: List<Presence>, rooms: List<Room>, period: Size = 0 }

// A stretch of one day for each day of the span.
pub fn single_days(house: House, kind: BillKind, left_out: [Id], span: Span) -> List<Stretch> {
  claim result.size == span.length()
  claim every i, it in result {
    it.span.first == span.first + i and is_one_day(it, house, kind, left_out)
  }

  var days = List<Stretch>()
  for day in span.first..=span.last {
    roll = roll_call(house, kind, day, left_out: left_out)
    rooms = counted_rooms(house, kind, day, roll)
    days.push(Stretch { span: Span { first: day, last: day }, roll, rooms })
  }

  days
}

// The same for a bill's days, each of which knows its period.
pub fn days_of(house: House, bill: Bill) -> List<Stretch> {
  claim result.size == bill.span.length()
  claim every i, it in result {
    it.span.first == bill.span.first + i
      and is_one_day(it, house, bill.kind, bill.left_out)
      and is_in_period(it, bill.periods())
  }

  periods = bill.periods()
  var days = single_days(house, bill.kind, bill.left_out, bill.span), period: Size = 0
  for at, edit day in days {
    invariant periods[period].span.first <= bill.span.first + at <= periods[period].span.last + 1

    if day.span.first > periods[period].span.last { period += 1 }
    day.period = period
  }

  days
}

// All of the stretch is in the period that it names.
pub spec fn is_in_period(stretch: Stretch, periods: [Period]) -> Bool {
  stretch.period < periods.size
    and periods[stretch.period].span.first <= stretch.span.first
    and stretch.span.last <= periods[stretch.period].span.last
}

pub spec fn is_one_day(it: Stretch, house: House, kind: BillKind, left_out: [Id]) -> Bool {
  it.span.first == it.span.last and tells(it, house, kind, left_out, it.span.first)
}

// The stretch has this day's roll and rooms.
pub spec fn tells(
  stretch: Stretch,
  house: House,
  kind: BillKind,
  left_out: [Id],
  day: Day,
) -> Bool {
  roll_call(house, kind, day, left_out: left_out) returns _
    and stretch.roll == roll_call(house, kind, day, left_out: left_out)
    and stretch.rooms == counted_rooms(house, kind, day, stretch.roll)
}

// Joins the days that follow each other and have the same roll, rooms and period.
pub fn joined(days: [Stretch]) -> List<Stretch> {
  proved require are_single_days(days)
  claim covers(result, days[0].span.first, days[days.size - 1].span.last)
  claim every it in result { is_made_of(it, days) }

  var stretches = List<Stretch>()
  for done, day in days {
    invariant if done == 0 {
      stretches.is_empty()
    } else {
      covers(stretches, days[0].span.first, days[done - 1].span.last)
    }

    if edit stretches.last() is some(latest)
        and latest.roll == day.roll
        and latest.rooms == day.rooms
        and latest.period == day.period {
      latest.span.last = day.span.last
    } else {
      stretches.push(day)
    }
  }

  stretches
}

pub spec fn are_single_days(days: [Stretch]) -> Bool {
  not days.is_empty()
    and every i, it in days { it.span.first == it.span.last == days[0].span.first + i }
}

// The stretches run from `first` to `last`, and each begins on the day after the one before it
// ends.
pub spec fn covers(stretches: [Stretch], first: Day, last: Day) -> Bool {
  not stretches.is_empty()
    and stretches[0].span.first == first
    and stretches[stretches.size - 1].span.last == last
    and every i in 1..stretches.size { stretches[i].span.first == stretches[i - 1].span.last + 1 }
}

// So no day is left out or counted twice, and no other day is counted at all.
pub proof fn each_day_is_covered_once(stretches: [Stretch], first: Day, last: Day, day: Day) {
  require covers(stretches, first, last)
  claim first <= last
  claim stretches.count(it => it.span.has(day)) == if first <= day <= last { 1 } else { 0 }

  if stretches.size > 1 {
    each_day_is_covered_once(
      stretches[..stretches.size - 1],
      first,
      stretches[stretches.size - 2].span.last,
      day,
    )
  }
}

// Each day of the stretch is one of these single days, and has the stretch's roll, rooms and
// period.
pub spec fn is_made_of(stretch: Stretch, days: [Stretch]) -> Bool {
  not days.is_empty()
    and days[0].span.first <= stretch.span.first
    and stretch.span.last < days[0].span.first + days.size
    and every day in days {
      if stretch.span.has(day.span.first) {
        day.roll == stretch.roll and day.rooms == stretch.rooms and day.period == stretch.period
      }
    }
}

// The calendar's own rows have everyone.
pub fn stretches_of(house: House, kind: BillKind, span: Span) -> List<Stretch> {
  claim covers(result, span.first, span.last)
  claim every it in result { tells_its_days(it, house, kind, []) }

  days = single_days(house, kind, [], span)
  stretches = joined(days)
  prove every it in stretches { tells_its_days(it, house, kind, []) } by {
    days_tell(it, days, house, kind, [])
  }

  stretches
}

// The stretch's roll and rooms are those of every one of its days.
pub spec fn tells_its_days(stretch: Stretch, house: House, kind: BillKind, left_out: [Id]) -> Bool {
  every day: Day {
    if stretch.span.has(day) { tells(stretch, house, kind, left_out, day) }
  }
}
