part of meter_readings

spec fn due_for_period(terms: Terms, stretches: [Stretch], period: Int, payer: Int) -> Int {
  stretches.sum(it => if it.period == period { due_in(terms, it, payer) } else { 0 })
}

spec fn is_joined(stretches: [Stretch], days: [Stretch]) -> Bool {
  are_single_days(days)
    and covers(stretches, days[0].span.first, days[days.size - 1].span.last)
    and every it in stretches { is_made_of(it, days) }
}

proof fn cost_is_weight(divided: Split, terms: Terms, period: Int) {
  require is_itemized(divided.main, terms, divided.stretches)
  claim cost_of_period(divided, period)
    == terms.unit.value() * weight_of_period(terms, divided.stretches, period)

  unit = terms.unit.value()
  prove cost_of_period(divided, period) == divided.stretches.sum(it => if it.period == period {
    unit * weight_in(terms, it)
  } else {
    0
  })

  sum_scaled(
    divided.stretches,
    unit,
    it => if it.period == period { weight_in(terms, it) } else { 0 },
    it => if it.period == period { unit * weight_in(terms, it) } else { 0 },
  )
}

proof fn joining_keeps_weight(terms: Terms, days: [Stretch], stretches: [Stretch], period: Int) {
  require is_joined(stretches, days)
  claim weight_of_period(terms, stretches, period) == weight_of_period(terms, days, period)

  joining_keeps_sum(
    days,
    stretches,
    days.size,
    it => if it.period == period { weight_of_day(terms, it) } else { 0 },
    it => if it.period == period { weight_in(terms, it) } else { 0 },
  )
}

proof fn joining_keeps_due(
  terms: Terms,
  days: [Stretch],
  stretches: [Stretch],
  period: Int,
  payer: Int,
) {
  require is_joined(stretches, days)
  claim due_for_period(terms, stretches, period, payer)
    == due_for_period(terms, days, period, payer)

  joining_keeps_sum(
    days,
    stretches,
    days.size,
    it => if it.period == period {
      due(terms, it.rooms, it.roll, payer) * weight_of_day(terms, it)
    } else {
      0
    },
    it => if it.period == period { due_in(terms, it, payer) } else { 0 },
  )
}

proof fn owed_is_due(house: House, bill: Bill, period: Int, payer: Size) {
  require can_split(house, bill) and payer <= house.people.size

  spec (divided, days) = (split(house, bill), days_of(house, bill))
  spec terms = terms_for(house, bill, days)
  claim owed_for_period(divided, period, payer) == due_for_period(terms, days, period, payer)

  prove every it in divided.stretches {
    it.roll == days[it.span.first - bill.span.first].roll and it.roll.size == house.people.size
  }

  owed_is_due_by_stretch(divided, terms, period, payer)
  joining_keeps_due(terms, days, divided.stretches, period, payer)
}

proof fn owed_is_due_by_stretch(divided: Split, terms: Terms, period: Int, payer: Size) {
  require is_itemized(divided.main, terms, divided.stretches)
  require every it in divided.stretches { payer <= it.roll.size }
  claim owed_for_period(divided, period, payer)
    == due_for_period(terms, divided.stretches, period, payer)
}

// The same single days in the same periods, with the same rolls in this one.
spec fn agree_on(period: Int, days: [Stretch], other_days: [Stretch]) -> Bool {
  days.size == other_days.size and every i, day in days {
    day.span.first == day.span.last
      and other_days[i].span == day.span
      and other_days[i].period == day.period
      and (day.period != period or other_days[i].roll == day.roll)
  }
}

spec fn is_usage_over(terms: Terms, days: [Stretch]) -> Bool {
  terms.kind == :usage
    and every day in days { can_be_shared(terms.unit.value(), crowd_in(day.roll)) }
}

proof fn agreeing_days_owe_alike(
  terms: Terms,
  days: [Stretch],
  other_terms: Terms,
  other_days: [Stretch],
  periods: [Period],
  period: Size,
  payer: Int,
) {
  require is_usage_over(terms, days)
    and is_usage_over(other_terms, other_days)
    and terms.spread == other_terms.spread
  require agree_on(period, days, other_days) and period < periods.size
  require goes_by_units(terms, days, periods) and goes_by_units(other_terms, other_days, periods)

  spec (weight, other_weight) = (weight_over(terms, days), weight_over(other_terms, other_days))
  claim due_for_period(terms, days, period, payer) * (other_terms.unit.value() * other_weight)
    == due_for_period(other_terms, other_days, period, payer) * (terms.unit.value() * weight)

  nights = nights_in(terms.spread, days, period)
  prove nights_in(terms.spread, other_days, period) == nights
  rates_are_in_proportion(
    rate_of(terms, period),
    weight,
    rate_of(other_terms, period),
    other_weight,
    nights,
    periods[period].used,
    used_in(periods),
  )
  first_days_owe_alike(
    terms, days, weight, other_terms, other_days, other_weight, period, payer, days.size,
  )
}

proof fn rates_are_in_proportion(
  rate: Int,
  weight: Int,
  other_rate: Int,
  other_weight: Int,
  nights: Int,
  used: Int,
  all: Int,
) {
  require nights > 0 and all > 0
  require rate * nights * all == used * weight and other_rate * nights * all == used * other_weight
  claim rate * other_weight == other_rate * weight
}

proof fn first_days_owe_alike(
  terms: Terms,
  days: [Stretch],
  weight: Int,
  other_terms: Terms,
  other_days: [Stretch],
  other_weight: Int,
  period: Size,
  payer: Int,
  count: Int,
) {
  require is_usage_over(terms, days)
    and is_usage_over(other_terms, other_days)
    and terms.spread == other_terms.spread
  require agree_on(period, days, other_days) and 0 <= count <= days.size
  require rate_of(terms, period) * other_weight == rate_of(other_terms, period) * weight

  spec (whole, other_whole) = (terms.unit.value() * weight, other_terms.unit.value() * other_weight)
  claim due_for_period(terms, days[..count], period, payer) * other_whole
    == due_for_period(other_terms, other_days[..count], period, payer) * whole

  if count > 0 {
    (day, other_day) = (days[count - 1], other_days[count - 1])
    first_days_owe_alike(
      terms,
      days,
      weight,
      other_terms,
      other_days,
      other_weight,
      period,
      payer,
      count - 1,
    )
    if day.period == period {
      day_owes_alike(terms, day, weight, other_terms, other_day, other_weight, payer)
    }
  }
}

proof fn day_owes_alike(
  terms: Terms,
  day: Stretch,
  weight: Int,
  other_terms: Terms,
  other_day: Stretch,
  other_weight: Int,
  payer: Int,
) {
  require terms.kind == :usage and other_terms.kind == :usage and terms.spread == other_terms.spread
  require can_be_shared(terms.unit.value(), crowd_in(day.roll))
    and can_be_shared(other_terms.unit.value(), crowd_in(day.roll))
  require day.span.first == day.span.last
    and other_day.span == day.span
    and other_day.roll == day.roll
    and other_day.period == day.period
  require rate_of(terms, day.period) * other_weight == rate_of(other_terms, day.period) * weight
  claim due_in(terms, day, payer) * (other_terms.unit.value() * other_weight)
    == due_in(other_terms, other_day, payer) * (terms.unit.value() * weight)

  dues_follow_the_unit(terms, day, other_terms, other_day, payer)
  night = weight_of_night(terms.spread, day.roll)
  prove weight_in(other_terms, other_day) == rate_of(other_terms, day.period) * night
}
