import ./helpers { day, reading }
import ./sketches { MeterSketch }

fn entered(typed: TypedMeter) -> Meter? { entered_meter(typed, on => "{date_of(on)}") }

test "a meter that's edited and saved is the same, whatever the order of its rows" (
  sketch: MeterSketch,
) {
  typed = TypedMeter.of_meter(sketch.meter())
  expect entered(typed) == sketch.meter()
  expect entered(TypedMeter { ..typed, dated: typed.dated.reversed() }) == sketch.meter()
}

test "every reading comes back exactly from its float" (value: Reading) {
  expect entered_reading(as_typed(value)) == value
  expect entered_reading("{value}".to_float() else panic("it's a number")) == value
}

test "a reading that's out of range or too fine is refused, and never rounded" {
  expect entered_reading(99_999_998.999) == 99_999_998.999
  expect entered_reading(
    each(-0.001, 99_999_999.001, 1.0001, 99_999_998.9991, 1e300)
  ) fails Mistake { .. }
}

type Small = Int where 0 <= it <= 4

test "whatever is typed is refused just if it breaks a rule" (
  opening: Small,
  closing: Small,
  rows: List<(Small, Small)>,
) {
  shown = rows[..min(rows.size, 3)]
  dated = shown.map(((offset, value)) => TypedReading {
    id: 0,
    date: date_of(day("04-01") + offset),
    value: F64(value),
  })

  is_accepted = (entered(TypedMeter { opening: F64(opening), dated, closing: F64(closing) })
      is not none) catch _ {
    false
  }

  expect is_accepted
    == (opening < closing
      and shown.all(it => opening <= it.1 <= closing)
      and shown.all(a => shown.count(b => b.0 == a.0) == 1)
      and shown.all(a => shown.all(b => b.0 >= a.0 or b.1 <= a.1)))
}

expect entered(TypedMeter { dated: [TypedReading { id: 1 }] }) is none
