part of stretches

// A day's period is the same in any house.
pub proof fn periods_are_the_same(house: House, bill: Bill, other: House, other_bill: Bill) {
  require days_of(house, bill) returns _ and days_of(other, other_bill) returns _
  require bill.span == other_bill.span and identical(bill.meter, other_bill.meter)

  spec (days, other_days) = (days_of(house, bill), days_of(other, other_bill))
  claim every i in 0..days.size { days[i].period == other_days[i].period }

  prove every i in 0..days.size { days[i].period == other_days[i].period } by {
    (a, b) = (days[i].period, other_days[i].period)
    periods_are_apart(bill.periods(), bill.span, min(a, b), max(a, b))
  }
}

pub proof fn days_tell(
  stretch: Stretch,
  days: [Stretch],
  house: House,
  kind: BillKind,
  left_out: [Id],
) {
  require are_single_days(days) and is_made_of(stretch, days)
  require every it in days { is_one_day(it, house, kind, left_out) }
  claim tells_its_days(stretch, house, kind, left_out)

  prove every day: Day {
    if stretch.span.has(day) { tells(stretch, house, kind, left_out, day) }
  } by {
    prove days[day - days[0].span.first].span.first == day
  }
}

// Whatever is the same on each day of a stretch adds up alike, by stretches or by days. These
// stretches cover `count` of the days.
pub proof fn joining_keeps_sum(
  days: [Stretch],
  stretches: [Stretch],
  count: Int,
  daily: fn(Stretch) -> Int,
  amount: fn(Stretch) -> Int,
) {
  require are_single_days(days) and 0 < count <= days.size
  require covers(stretches, days[0].span.first, days[count - 1].span.last)
  require every day in days { amount(day) == daily(day) }
  require every it in stretches { amount(it) == daily(it) * (it.span.last - it.span.first + 1) }
  require every it in stretches {
    every day in days {
      if it.span.has(day.span.first) { daily(day) == daily(it) }
    }
  }

  require every it in stretches { days[0].span.first <= it.span.first }
  claim stretches.sum(amount) == days[..count].sum(amount)

  last = stretches[stretches.size - 1]
  start = last.span.first - days[0].span.first
  if stretches.size > 1 {
    joining_keeps_sum(days, stretches[..stretches.size - 1], start, daily, amount)
  }

  like_days_add_up(days, start, count, daily(last), amount)
}

proof fn like_days_add_up(
  days: [Stretch],
  from: Int,
  to: Int,
  daily: Int,
  amount: fn(Stretch) -> Int,
) {
  require 0 <= from <= to <= days.size and every i in from..to { amount(days[i]) == daily }
  claim days[..to].sum(amount) == days[..from].sum(amount) + daily * (to - from)

  if from < to { like_days_add_up(days, from, to - 1, daily, amount) }
}
