// The months that the calendar shows.
import page { Window }
import ../rules/days { Day, Span, month_of }
import ./store

pub table Zoom | months: Int | title: Str {
  month        | 1           | "Month"
  quarter      | 3           | "3 months"
  year         | 12          | "Year"
}

const narrow_window = 700
const least_gesture_pixels = 4.0

pub var zoom: Zoom = if Window.size().0 <= narrow_window { :month } else { :quarter }

// Bills arrive after the days that they cover, so the calendar looks back from this month.
pub var last_month = month_of(store.today)

pub live days = Span {
  first: month_of(@last_month.first, offset: 1 - @zoom.months).first,
  last: @last_month.last,
}

pub fn set_zoom(chosen: Zoom) { @zoom = chosen }

pub fn step(months: Int) { @last_month = month_of(@last_month.first, offset: months) }

pub fn go_to(day: Day) { @last_month = month_of(day) }

pub fn shows(span: Span) -> Bool { @days.overlap(span) is not none }

// Which parts of a bar are in the months on show. A span with no end has no last day to see, but
// it has an edge at the side of the calendar, where it can be pulled in.
pub data Sight { has_first_day: Bool, has_last_day: Bool, has_end_edge: Bool }

pub fn sight_of(span: Span) -> Sight {
  has_last_day = @days.has(span.last)
  Sight {
    has_first_day: @days.has(span.first),
    has_last_day,
    has_end_edge: has_last_day or span.is_open(),
  }
}

// Something may be in the months on show, and yet have been scrolled out of sight.
pub fn is_in_window(selector: Str) -> Bool {
  (width, height) = Window.size()
  page.rect(selector) is some(box)
    and box.overlaps(page.Rect { x: 0.0, y: 0.0, width: F64(width), height: F64(height) })
}

pub fn bring_into_view(span: Span) {
  if not shows(span) { go_to(span.first) }
}

pub fn nearest_in_view(day: Int) -> Day { day.clamp(@days.first, @days.last) }

// The day that's under this position in the window.
pub fn day_at(client_x: F64) -> Day {
  nearest_in_view(@days.first + whole_days(in_days(client_x - axis().x).floor()))
}

// A pointer may move this far during a click, though it can be several days.
pub fn is_slip(pixels: F64) -> Bool { pixels.abs() < least_gesture_pixels }

pub fn days_across(pixels: F64) -> Int { whole_days(in_days(pixels).round()) }

fn in_days(pixels: F64) -> F64 { pixels * F64(@days.length()) / axis().width }

fn whole_days(count: F64) -> Int { count.to_int_clamped(-@days.length(), @days.length()) }

fn axis() -> page.Rect {
  page.rect("#axis") else panic("the calendar is always drawn")
}
