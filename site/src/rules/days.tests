import ./helpers { day, span }

expect day("2000-01-01") == earliest_day and day("2099-12-31") == latest_day
expect span("03-01", "03-01").length() == 1
expect span("02-27", "03-02").length() == 4

test "a month has its own number of days" {
  expect month_of(day("01-31"), offset: 1) == span("02-01", "02-28")
  expect month_of(day("01-31"), offset: 13) == span("2028-02-01", "2028-02-29")
  expect month_of(day("01-08"), offset: -1) == span("2026-12-01", "2026-12-31")
  expect month_of(earliest_day, offset: -1) == span("2000-01-01", "2000-01-31")
  expect month_of(latest_day, offset: 1) == span("2099-12-01", "2099-12-31")
}

test "an edge can't be dragged past the other" {
  trip = span("03-10", "03-14")
  expect trip.dragged(:start, -2) == span("03-08", "03-14")
  expect trip.dragged(:start, 9) == span("03-14", "03-14")
  expect trip.dragged(:end, 3) == span("03-10", "03-17")
  expect trip.dragged(:end, -9) == span("03-10", "03-10")
}

test "a span that's moved keeps its length, or stays open" {
  expect span("03-10", "03-14").dragged(:whole, 20) == span("03-30", "04-03")
  expect span("03-10", "03-14").dragged(:whole, -99_999) == span("2000-01-01", "2000-01-05")
  expect Span.onward(day("03-10")).dragged(:whole, -3) == Span.onward(day("03-07"))
}

test "whole months are followed by whole months, and other periods by as many days" {
  expect span("01-01", "01-31").following() == span("02-01", "02-28")
  expect span("01-12", "04-11").following() == span("04-12", "07-11")
  expect span("01-20", "02-08").following() == span("02-09", "02-28")
}

test "the following period starts the next day, if the calendar has one" (period: Span) {
  expect period.following().first == min(period.last + 1, latest_day)
}
