// Days, and spans of them. A day stands for its night too: to be away on the 5th is to sleep
// elsewhere from the 5th to the 6th.
import json { Json }
import time { Date }

// Days are counted from January 1, 1970. The calendar runs from 2000 to 2099, so that a year typed
// as "27" is refused.
pub const earliest_day = 10_957
pub const latest_day = 47_481
pub type Day = Int where earliest_day <= it <= latest_day

pub fn day_of(date: Date) -> Day? { Day.of(date.day_number()) }

pub fn date_of(day: Day) -> Date { Date.from_day_number(day) }

pub fn nearest_day(number: Int) -> Day { number.clamp(earliest_day, latest_day) }

// The whole month that's `offset` months after the one with this day, or the nearest to it that the
// calendar has.
pub fn month_of(day: Day, offset: Int = 0) -> Span {
  shifted = date_of(day).plus_months(offset) else panic("the offset is only a few months")
  date = date_of(nearest_day(shifted.day_number()))
  Span { first: date.with_day(1).day_number(), last: date.with_day(31).day_number() }
}

// Both ends are included.
pub data Span { first: Day, last: Day } where first <= last
pub Span is Json

pub const whole_calendar = Span { first: earliest_day, last: latest_day }

pub fn Span.between(a: Day, b: Day) -> Span { Span { first: min(a, b), last: max(a, b) } }

// A span that has no end yet runs to the end of the calendar.
pub fn Span.onward(first: Day) -> Span { Span { first, last: latest_day } }

pub fn Span.is_open(self) -> Bool { @last == latest_day }

pub fn Span.length(self) -> Size { @last - @first + 1 }

pub fn Span.has(self, day: Int) -> Bool { @first <= day <= @last }

// The days that are in both spans.
pub fn Span.overlap(self, other: Span) -> Span? {
  claim every day: Day {
    (result is some(both) and both.has(day)) == (@has(day) and other.has(day))
  }

  (first, last) = (max(@first, other.first), min(@last, other.last))
  if first <= last { Span { first, last } } else { none }
}

// The period that a bill's successor covers. That's as many months again if this is whole months,
// and otherwise as many days.
pub fn Span.following(self) -> Span {
  first = nearest_day(@last + 1)
  months = date_of(@first).months_until(date_of(first))
  if months > 0
      and date_of(@first).plus_months(months) == date_of(first)
      and date_of(first).plus_months(months) is some(after) {
    return Span { first, last: nearest_day(after.day_number() - 1) }
  }

  Span { first, last: nearest_day(@last + @length()) }
}

// The part of a span that someone has taken hold of.
pub type Grip = start | end | whole

// An edge stops at the other edge, and everything stops at the ends of the calendar.
pub fn Span.dragged(self, grip: Grip, days: Int) -> Span {
  claim if grip == :start { result.last == @last }
  claim if grip == :end { result.first == @first }
  claim if grip == :whole {
    if @is_open() { result.is_open() } else { result.length() == @length() }
  }

  match grip {
    :start => Span { first: min(nearest_day(@first + days), @last), last: @last }
    :end => Span { first: @first, last: max(nearest_day(@last + days), @first) }
    :whole if @is_open() => Span.onward(nearest_day(@first + days))
    :whole => {
      shift = days.clamp(earliest_day - @first, latest_day - @last)
      Span { first: @first + shift, last: @last + shift }
    }
  }
}
