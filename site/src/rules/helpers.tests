import time { Date }
import ./days { Day, Span, day_of }

// Reads "2026-12-31", or "03-01" for a day in 2027.
pub fn day(text: Str) -> Day {
  date = Date.parse(if text.size == 5 { "2027-{text}" } else { "{text}" }) else panic("not a date")
  day_of(date) else panic("not in the calendar")
}

pub fn span(first: Str, last: Str) -> Span { Span { first: day(first), last: day(last) } }
