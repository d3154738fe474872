part of weights

spec fn has_rates(terms: Terms, days: [Stretch], periods: [Period], scale: Int) -> Bool {
  terms.kind == :usage and are_single_days(days) and every at, it in periods {
    nights = nights_in(terms.spread, days, at)
    nights > 0 and rate_of(terms, at) * nights == it.used * scale
  }
}

pub proof fn rates_go_by_units(terms: Terms, days: [Stretch], periods: [Period], scale: Int) {
  require has_rates(terms, days, periods, scale) and scale > 0 and used_in(periods) > 0
  require every it in days { it.period < periods.size }
  claim goes_by_units(terms, days, periods)

  first_periods_add_up(terms, days, periods, scale, periods.size)
  prove weight_before(terms, days, periods.size) == weight_over(terms, days)
}

spec fn weight_before(terms: Terms, days: [Stretch], period: Int) -> Int {
  days.sum(it => if it.period < period { weight_in(terms, it) } else { 0 })
}

proof fn first_periods_add_up(
  terms: Terms,
  days: [Stretch],
  periods: [Period],
  scale: Int,
  count: Int,
) {
  require has_rates(terms, days, periods, scale) and 0 <= count <= periods.size
  claim weight_before(terms, days, count) == used_in(periods[..count]) * scale

  if count > 0 {
    first_periods_add_up(terms, days, periods, scale, count - 1)
    period_is_its_nights(terms, days, count - 1)
  }
}

pub proof fn period_is_its_nights(terms: Terms, days: [Stretch], period: Int) {
  require terms.kind == :usage and are_single_days(days)
  claim weight_of_period(terms, days, period)
    == rate_of(terms, period) * nights_in(terms.spread, days, period)

  sum_scaled(
    days,
    rate_of(terms, period),
    it => if it.period == period { weight_of_night(terms.spread, it.roll) } else { 0 },
    it => if it.period == period { weight_in(terms, it) } else { 0 },
  )
}

pub proof fn like_days_weigh_alike(terms: Terms, days: [Stretch], weight: Int) {
  require are_single_days(days) and every it in days { weight_of_day(terms, it) == weight }
  claim weight_over(terms, days) == weight * days.size
}
