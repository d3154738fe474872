import big { Nat }
import ./exact { nat, sum_of }
import ./helpers { metered_house, span }
import ./sketches { HouseSketch, MeterSketch, StaySketch, UtilitySketch }
import ./split { Split, split }

test "a reading on the first day isn't counted, and one on the last day is" {
  meter = metered_house().bills[0].meter else panic("it has readings")
  expect meter.periods(span("04-11", "04-30"))
    == [Period { span: span("04-11", "04-30"), used: 300_000 }]
  expect meter.periods(span("04-01", "04-11")) == [
    Period { span: span("04-01", "04-10"), used: 200_000 },
    Period { span: span("04-11", "04-11"), used: 100_000 },
  ]
}

// What each payer owes for a period's usage, out of `main.whole`.
fn owed_for(divided: Split, period: Period) -> List<Nat> {
  inside = List
    .filled_by(divided.stretches.size, i => i)
    .filter(i => period.span.has(divided.stretches[i].span.first))
  List.filled_by(
    divided.shares.size,
    payer => sum_of(inside.map(i => divided.main.parts[i][payer])),
  )
}

test "before rounding, a period costs exactly its units' part" (
  sketch: HouseSketch,
  utility: UtilitySketch,
  meter: MeterSketch,
) {
  divided = split(sketch.house(), UtilitySketch { ..utility, meter }.bill())
  all_used = divided.periods.sum(it => it.used)
  for period in divided.periods {
    expect sum_of(owed_for(divided, period)).mul(nat(all_used))
      == divided.main.whole.mul(nat(period.used))
  }
}

test "who was there outside a period never changes who pays for it" (
  sketch: HouseSketch,
  other: StaySketch,
  utility: UtilitySketch,
  meter: MeterSketch,
) {
  bill = UtilitySketch { ..utility, meter }.bill()
  with_other = HouseSketch { ..sketch, stays: sketch.stays + [other] }
  (was, now) = (split(sketch.house(), bill), split(with_other.house(), bill))
  for period in was.periods.filter(it => it.span.overlap(other.span()) is none) {
    expect owed_for(was, period).map(it => it.mul(now.main.whole))
      == owed_for(now, period).map(it => it.mul(was.main.whole))
  }
}
