// A bill's meter readings, and the periods that they cut it into.
import ./days { Day, Span }

part proofs/meter

pub type Units = Decimal(3)
pub type Reading = Units where 0 <= it <= 99_999_999

pub data DatedReading { day: Day, value: Reading }

// The opening and closing readings belong to the bill's edges, wherever those are.
pub data Meter { opening: Reading, dated: List<DatedReading> = [], closing: Reading }
  where opening < closing
    and dated.all(it => opening <= it.value <= closing)
    and are_in_order(dated)

// No two share a day, and none is below the one before.
fn are_in_order(dated: [DatedReading]) -> Bool {
  for i in 1..dated.size {
    if dated[i].day <= dated[i - 1].day or dated[i].value < dated[i - 1].value { return false }
  }

  true
}

// A reading is taken in the morning, so one on the first day would have nothing before it.
pub fn is_counted(day: Day, span: Span) -> Bool { span.first < day <= span.last }

// The days from one reading to the next, and what they used, in thousandths of a unit.
pub data Period { span: Span, used: Size }

pub fn Meter.periods(self, span: Span) -> List<Period> {
  spec counted = @dated.filter(it => span.first < it.day <= span.last)
  claim are_periods_of(result, span) and result.size == counted.size + 1

  // Each counted reading starts a period, and each period used the difference between its two.
  claim every i, it in counted { result[i + 1].span.first == it.day }
  claim every i, it in result {
    from = if i == 0 { @opening } else { counted[i - 1].value }
    to = if i == counted.size { @closing } else { counted[i].value }
    it.used == to.units - from.units
  }

  claim used_in(result) == @closing.units - @opening.units

  var periods = List<Period>(), first = span.first, from = @opening
  readings = @dated.filter(it => is_counted(it.day, span))
  for done, reading in readings {
    invariant periods.size == done and used_in(periods) == from.units - @opening.units
    invariant from == (if done == 0 { @opening } else { readings[done - 1].value })

    days = Span { first, last: reading.day - 1 }
    periods.push(Period { span: days, used: reading.value.units - from.units })
    first = reading.day
    from = reading.value
  }

  periods.push(Period { span: Span { first, last: span.last }, used: @closing.units - from.units })
  periods
}

pub spec fn used_in(periods: [Period]) -> Int { periods.sum(it => it.used) }

// They run in order from the span's first day to its last, with no gap.
pub spec fn are_periods_of(periods: [Period], span: Span) -> Bool {
  not periods.is_empty()
    and periods[0].span.first == span.first
    and periods[periods.size - 1].span.last == span.last
    and every i in 1..periods.size { periods[i].span.first == periods[i - 1].span.last + 1 }
}
