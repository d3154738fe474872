// What each day of usage costs against the others, by its sleepers and its period's units.
import big { Nat }
import ./daily { Terms }
import ./exact { nat }
import ./house { Spread }
import ./meter { Period, used_in }
import ./presence { Presence }
import ./promises/due {
  goes_by_units, nights_in, rate_of, weight_in, weight_of_day, weight_of_night, weight_of_period,
  weight_over,
}
import ./stretches { Stretch, are_single_days }

part proofs/weights

pub fn day_weight(terms: Terms, stretch: Stretch) -> Nat {
  claim result.value() == weight_of_day(terms, stretch)

  if terms.kind != :usage { return nat(1) }
  terms.rates[stretch.period].mul(nat(night_weight(terms.spread, stretch.roll)))
}

// A night with nobody still has to be paid for.
fn night_weight(spread: Spread, roll: [Presence]) -> Size {
  claim result == weight_of_night(spread, roll)

  match spread {
    :by_day => 1
    :by_sleepers => max(roll.sum(it => it.sleepers()), 1)
  }
}

// What the nights of each period weigh together, before its units are taken into account.
pub fn nights_by_period(spread: Spread, days: [Stretch], period_count: Size) -> List<Size> {
  claim result.size == period_count
  claim every at, it in result { it == nights_in(spread, days, at) }

  var totals = List.filled(period_count, Size(0))
  for day in days { totals[day.period] += night_weight(spread, day.roll) }

  totals
}

// A rate for each period's nights, such that the periods cost in proportion to what they used.
pub fn rates_for(periods: [Period], nights: [Size], scale: Nat) -> List<Nat> {
  require nights.size == periods.size
  proved require every it in nights { it == 0 or scale.value() % it == 0 }
  claim result.size == periods.size
  claim every at, it in periods {
    nights[at] > 0 and result[at].value() * nights[at] == it.used * scale.value()
  }

  var rates = List<Nat>()
  for at, period in periods {
    division = scale.div_rem(nat(nights[at])) else panic("every period has a night")
    prove division.quotient.value() * nights[at] == scale.value()
    rates.push(division.quotient.mul(nat(period.used)))
  }

  rates
}
