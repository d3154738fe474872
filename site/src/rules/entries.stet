// Checks what's entered in a form.
import json
import time { Date }
import unicode
import ./days { Day, Span, date_of, day_of, earliest_day }
import ./house { Amount, RoomSize, landlord_name }
import ./meter { DatedReading, Meter, Reading, Units }

pub data Mistake { advice: Text }

pub fn entered_name(typed: Str, taken: List<Text> = []) -> Text {
  name = unicode.trim(typed)
  if name.is_empty() { fail Mistake { advice: "Enter a name." } }
  if taken.any(other => is_same_name(other, name)) {
    fail Mistake { advice: "That name is taken." }
  }

  name
}

pub fn entered_housemate_name(typed: Str, taken: List<Text>) -> Text {
  if is_same_name(typed, landlord_name) {
    fail Mistake {
      advice: "“{landlord_name}” is kept for the landlord’s share of the bills. Choose another name.",
    }
  }

  entered_name(typed, taken: taken)
}

fn is_same_name(a: Str, b: Str) -> Bool { unicode.name_key(a) == unicode.name_key(b) }

// What to say of text that isn't an amount. The example has the reader's own decimal mark.
pub fn amount_advice(field: Str, mark: Str) -> Text {
  "Type {field} as a number with no currency sign, such as 120 or 12{mark}50. "
    + "It can be from 0{mark}01 to 9999999{mark}99."
}

// What to say of text that isn't a size. This is the message on RoomSize, which only reading a
// wrong one gives.
pub const size_advice: Text = {
  _ = json.decode<RoomSize>("0")
  panic("no room has a size of 0")
} catch refusal {
  "{refusal.reason}"
}

pub fn entered_standing_part(typed: Amount?, amount: Amount) -> Amount? {
  if typed is some(part) and part >= amount {
    fail Mistake { advice: "The standing part must be less than the amount, which includes it." }
  }

  typed
}

pub fn entered_day(date: Date?) -> Day {
  given = date else fail Mistake { advice: "Fill in each date." }
  day_of(given) else fail Mistake { advice: "Choose dates from 2000 to 2099." }
}

pub fn entered_span(from: Date?, to: Date?, may_be_open: Bool = false) -> Span {
  first = entered_day(from)
  if to is none and may_be_open { return Span.onward(first) }
  last = entered_day(to)
  if last < first { fail Mistake { advice: "It can’t end before it starts." } }
  Span { first, last }
}

// Either of a room's dates may be blank, for no limit.
pub fn entered_room_span(from: Date?, to: Date?) -> Span {
  entered_span(from else date_of(earliest_day), to, may_be_open: true)
}

// Readings as a form holds them. They're floats, since a field would pad a Decimal to 660.500.
pub data TypedMeter { opening: F64? = none, dated: List<TypedReading> = [], closing: F64? = none }
pub data TypedReading { key id: Int, date: Date? = none, value: F64? = none }

pub fn TypedMeter.of_meter(meter: Meter) -> TypedMeter {
  dated = List.filled_by(meter.dated.size, i => TypedReading {
    id: i,
    date: date_of(meter.dated[i].day),
    value: as_typed(meter.dated[i].value),
  })

  TypedMeter { opening: as_typed(meter.opening), dated, closing: as_typed(meter.closing) }
}

pub fn TypedMeter.is_blank(self) -> Bool {
  @opening is none and @closing is none and @dated.all(it => it.is_blank())
}

fn TypedReading.is_blank(self) -> Bool { @date is none and @value is none }

fn as_typed(reading: Units) -> F64 { F64(reading.units) / 1000.0 }

pub const reading_advice = "Type each reading as a number from 0 to 99999999, with up to three decimals, such as 1200 or 660.5."

// What to say of text that isn't a number. With three decimals allowed, 1,000 could be either of
// two.
pub fn unreadable_reading_advice(typed: Str, mark: Str) -> Text {
  digits = typed.trim().replace(",", ".")
  if digits.cut('.') is (whole, some(rest))
      and rest.size == 3
      and "{whole}{rest}".parse_digits(10) is not none {
    return "That could be two numbers. Write {whole}{rest} or {whole}{mark}{rest}."
  }

  reading_advice
}

fn entered_reading(typed: F64) -> Reading {
  if Units.from_float(typed, :half_even) is some(units)
      and as_typed(units) == typed
      and Reading.of(units) is some(reading) {
    return reading
  }

  fail Mistake { advice: reading_advice }
}

// The dated readings may be in any order, and a row that's left blank is dropped.
pub fn entered_meter(typed: TypedMeter, day_text: fn(Day) -> Text) -> Meter? {
  if typed.is_blank() { return none }
  rows = typed.dated.filter(it => not it.is_blank())
  (some(from), some(to)) = (typed.opening, typed.closing) else fail Mistake {
    advice: if rows.is_empty() {
      "Enter both an opening and a closing reading, or neither."
    } else {
      "A dated reading needs both an opening and a closing reading."
    },
  }

  (opening, closing) = (entered_reading(from), entered_reading(to))
  if closing <= opening {
    fail Mistake { advice: "The closing reading must be above the opening one." }
  }

  dated = rows.map(it => entered_dated_reading(it)).sorted_by(it => it.day)
  for i, it in dated {
    if why_out_of_order(it, dated[..i].last(), opening, closing, day_text) is some(advice) {
      fail Mistake { advice }
    }
  }

  Meter { opening, dated, closing }
}

fn entered_dated_reading(typed: TypedReading) -> DatedReading {
  (some(date), some(value)) = (typed.date, typed.value)
    else fail Mistake { advice: "Give each dated reading its day and its number, or remove it." }
  DatedReading { day: entered_day(date), value: entered_reading(value) }
}

fn why_out_of_order(
  reading: DatedReading,
  previous: DatedReading?,
  opening: Reading,
  closing: Reading,
  day_text: fn(Day) -> Text,
) -> Text? {
  day = day_text(reading.day)
  if previous is some(before) {
    if before.day == reading.day { return "Two readings are on {day}. Keep just one." }
    if reading.value < before.value {
      return "The reading on {day} is below the one before it, on {day_text(before.day)}."
    }
  }

  if reading.value < opening { return "The reading on {day} is below the opening one." }
  if reading.value > closing { return "The reading on {day} is above the closing one." }
  none
}

expect entered_span(Date.of(27, 4, 1), Date.of(2027, 4, 2)) fails Mistake { .. }
expect entered_span(Date.of(2027, 4, 1), none) fails Mistake { .. }
expect entered_span(Date.of(2027, 4, 1), none, may_be_open: true).is_open()
