// What meter readings promise about the exact figures behind a breakdown, before any rounding.
import ../daily { Terms }
import ../days { Day, Span }
import ../exact { values }
import ../house { Bill, House, Stay, StayKind }
import ../meter { Period, used_in }
import ../presence { roll_call, stays_on }
import ../split { Split, can_split, is_itemized, split, terms_for }
import ../stretches {
  Stretch, are_single_days, covers, days_of, is_made_of, joining_keeps_sum, periods_are_the_same,
}
import ../weights { like_days_weigh_alike, period_is_its_nights }
import ./due {
  can_be_shared, crowd_in, due, due_in, dues_follow_the_unit, goes_by_units, nights_in, rate_of,
  weight_in, weight_of_day, weight_of_night, weight_of_period, weight_over,
}

part proofs/meter_readings

// What all the payers owe for a period's usage, out of `divided.main.whole`.
pub spec fn cost_of_period(divided: Split, period: Int) -> Int {
  range_list(0, divided.stretches.size)
    .sum(
      i => if divided.stretches.get(i) is some(it)
          and it.period == period
          and divided.main.parts.get(i) is some(parts) {
        values(parts).sum()
      } else {
        0
      }
    )
}

// What one of them owes of that.
pub spec fn owed_for_period(divided: Split, period: Int, payer: Int) -> Int {
  range_list(0, divided.stretches.size)
    .sum(
      i => if divided.stretches.get(i) is some(it)
          and it.period == period
          and divided.main.parts.get(i) is some(parts)
          and parts.get(payer) is some(part) {
        part.value()
      } else {
        0
      }
    )
}

// The usage between two readings costs exactly its units' part, so nothing if it used nothing.
pub proof fn a_period_costs_its_units(house: House, bill: Bill, period: Size) {
  require bill.kind == :usage and can_split(house, bill) and period < bill.periods().size

  spec (divided, periods) = (split(house, bill), bill.periods())
  claim divided.main.whole.value() > 0
  claim cost_of_period(divided, period) * used_in(periods)
    == divided.main.whole.value() * periods[period].used

  days = days_of(house, bill)
  terms = terms_for(house, bill, days)
  prove can_be_shared(terms.unit.value(), crowd_in(days[0].roll))
  cost_is_weight(divided, terms, period)
  joining_keeps_weight(terms, days, divided.stretches, period)
  period_is_its_nights(terms, days, period)
  prove weight_of_period(terms, days, period) * used_in(periods)
    == periods[period].used * weight_over(terms, days)
}

// Two houses have the same people, and the same sleepers and tenants on each day of a period. Then
// each payer owes the same part of the usage for it, whoever was home on any other day.
pub proof fn a_period_ignores_other_days(
  house: House,
  other: House,
  bill: Bill,
  period: Size,
  payer: Size,
) {
  require bill.kind == :usage and can_split(house, bill) and can_split(other, bill)
  require period < bill.periods().size and payer <= house.people.size == other.people.size
  require every day: Day {
    if bill.periods()[period].span.has(day)
        and roll_call(house, :usage, day, left_out: bill.left_out) returns roll
        and roll_call(other, :usage, day, left_out: bill.left_out) returns other_roll {
      roll == other_roll
    }
  }

  spec (divided, other_divided) = (split(house, bill), split(other, bill))
  claim owed_for_period(divided, period, payer) * other_divided.main.whole.value()
    == owed_for_period(other_divided, period, payer) * divided.main.whole.value()

  (days, other_days) = (days_of(house, bill), days_of(other, bill))
  (terms, other_terms) = (terms_for(house, bill, days), terms_for(other, bill, other_days))
  periods_are_the_same(house, bill, other, bill)
  prove agree_on(period, days, other_days)
  owed_is_due(house, bill, period, payer)
  owed_is_due(other, bill, period, payer)
  agreeing_days_owe_alike(terms, days, other_terms, other_days, bill.periods(), period, payer)
}

// Unless a bill has readings or is spread by sleepers, every day counts equally.
pub proof fn plain_days_count_equally(house: House, bill: Bill) {
  require can_split(house, bill) and bill.spread == :by_day and bill.meter is none

  spec days = days_of(house, bill)
  spec terms = terms_for(house, bill, days)
  claim every day in days {
    weight_of_day(terms, day) * bill.span.length() == weight_over(terms, days)
  }

  like_days_weigh_alike(terms, days, weight_of_day(terms, days[0]))
}
