// The months that the calendar shows.
import page { Window }
import ../rules/days { Day, Span, month_of }
import ./store

pub table Zoom | months: Int | title: Str {
  month        | 1           | "Month"
  quarter      | 3           | "3 months"
  year         | 12          | "Year"
}

const narrow_window = 700

pub var zoom: Zoom = if Window.size().0 <= narrow_window { :month } else { :quarter }

// Bills arrive after the days that they cover, so the calendar looks back from this month.
var last_month = month_of(store.today)

pub live days = Span {
  first: month_of(@last_month.first, offset: 1 - @zoom.months).first,
  last: @last_month.last,
}

pub fn set_zoom(chosen: Zoom) { @zoom = chosen }

pub fn step(months: Int) { @last_month = month_of(@last_month.first, offset: months) }

pub fn go_to(day: Day) { @last_month = month_of(day) }

pub fn shows(span: Span) -> Bool { @days.overlap(span) is not none }
