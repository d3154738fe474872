// Checks what's entered in a form.
import time { Date }
import unicode
import ./days { Day, Span, date_of, day_of, earliest_day }
import ./house { Amount, landlord_name }

pub data Mistake { advice: Text }

pub fn entered_name(typed: Str, taken: List<Text> = []) -> Text {
  name = unicode.trim(typed)
  if name.is_empty() { fail Mistake { advice: "Enter a name." } }
  if taken.any(other => is_same_name(other, name)) {
    fail Mistake { advice: "That name is taken." }
  }

  name
}

pub fn entered_housemate_name(typed: Str, taken: List<Text>) -> Text {
  if is_same_name(typed, landlord_name) {
    fail Mistake {
      advice: "“{landlord_name}” is kept for the landlord’s share of the bills. Choose another name.",
    }
  }

  entered_name(typed, taken: taken)
}

fn is_same_name(a: Str, b: Str) -> Bool { unicode.name_key(a) == unicode.name_key(b) }

// What to say of text that isn't an amount. The example has the reader's own decimal mark.
pub fn amount_advice(field: Str, mark: Str) -> Text {
  "Type {field} as a number with no currency sign, such as 120 or 12{mark}50. "
    + "It can be from 0{mark}01 to 9999999{mark}99."
}

pub fn entered_standing_part(typed: Amount?, amount: Amount) -> Amount? {
  if typed is some(part) and part >= amount {
    fail Mistake { advice: "The standing part must be less than the amount, which includes it." }
  }

  typed
}

pub fn entered_day(date: Date?) -> Day {
  given = date else fail Mistake { advice: "Fill in each date." }
  day_of(given) else fail Mistake { advice: "Choose dates from 2000 to 2099." }
}

pub fn entered_span(from: Date?, to: Date?, may_be_open: Bool = false) -> Span {
  first = entered_day(from)
  if to is none and may_be_open { return Span.onward(first) }
  last = entered_day(to)
  if last < first { fail Mistake { advice: "It can’t end before it starts." } }
  Span { first, last }
}

// Either of a room's dates may be blank, for no limit.
pub fn entered_room_span(from: Date?, to: Date?) -> Span {
  entered_span(from else date_of(earliest_day), to, may_be_open: true)
}

expect entered_span(Date.of(27, 4, 1), Date.of(2027, 4, 2)) fails Mistake { .. }
expect entered_span(Date.of(2027, 4, 1), none) fails Mistake { .. }
expect entered_span(Date.of(2027, 4, 1), none, may_be_open: true).is_open()
