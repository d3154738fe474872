// How the page writes dates, money, percentages and names.
import locale
import ../rules/days { Day, Span, date_of }
import ../rules/house { Id, Room, Stay, total_size }
import ../state/store

pub fn money(cents: Int) -> Text { locale.money_minor(cents, store.saved.currency.code()) }

// A room's part of the rent, on a day when these are the rooms that count.
pub fn rent_percent(room: Room, counted: [Room]) -> Text {
  fraction = if counted.has(room) { F64(room.size) / F64(total_size(counted)) } else { 0.0 }
  locale.percent(fraction, max_decimals: 1)
}

// The year is left out of dates within half a year of today, where it's obvious.
pub fn day_text(day: Day) -> Text {
  locale.date(date_of(day), if (day - store.today).abs() < 183 { :month_and_day } else { :medium })
}

pub fn span_text(span: Span) -> Text {
  if span.is_open() { return "from {day_text(span.first)}" }
  if span.length() == 1 { return day_text(span.first) }
  "{day_text(span.first)} – {day_text(span.last)}"
}

pub fn day_count(span: Span) -> Text { span.length().with_noun("day", "days") }

pub fn person_name(id: Id) -> Text { store.saved.person(id)?.name else "Someone" }

// What's written on a stay's bar.
pub fn stay_title(stay: Stay) -> Text {
  if stay.room is some(id) { return store.saved.room(id)?.name else "A room" }
  if not stay.label.is_empty() { return stay.label }
  if stay.kind == :trip { "Away" } else { "Guest" }
}

pub fn stay_text(stay: Stay) -> Text {
  name = person_name(stay.person)
  label = if stay.label.is_empty() { "" } else { " ({stay.label})" }
  match stay.kind {
    :tenancy => "{name} in {stay_title(stay)}"
    :trip => "{name} away{label}"
    :guest => "{name}’s guest{label}"
  }
}
