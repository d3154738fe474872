// The dates along the top of the calendar, and the lines that run down from them.
import locale
import ../rules/days { Day, Span, date_of, month_of }
import ../state/selection
import ../state/store
import ../state/viewport
import ./bar { Placed }

live all_days = List.filled_by(viewport.days.length(), i => Day(viewport.days.first + i))
live months = @all_days.filter(day => date_of(day).day == 1).map(day => month_of(day))

// A year has no room for its weeks.
fn weekdays(weekday: Int) -> List<Day> {
  @all_days.filter(day => viewport.zoom != :year and date_of(day).weekday() == weekday)
}

const monday = 1
const saturday = 6
const sunday = 7

pub view Axis() {
  live numbered = if viewport.zoom == :month { @all_days } else { weekdays(monday) }

  <div class="calendar-row axis">
    <div class="track" id="axis">
      for month in @months key month.first {
        date = date_of(month.first)
        <Placed span={month} frame={viewport.days} class="month">
          {locale.date(date, if viewport.zoom == :year { :short_month } else { :month })}
        </Placed>
      }
      for day in @numbered {
        <Placed
          span={Span.between(day, day)}
          frame={viewport.days}
          class="day-number"
          class.monday={date_of(day).weekday() == monday}
          aria-hidden="true"
        >
          "{date_of(day).day}"
        </Placed>
      }
    </div>
  </div>
}

pub view Backdrop() {
  <div class="backdrop">
    for day in weekdays(saturday) + weekdays(sunday) {
      <Placed span={Span.between(day, day)} frame={viewport.days} class="weekend"/>
    }
    for month in @months key month.first {
      <Placed span={month} frame={viewport.days} class="month-line"/>
    }
    if selection.split is some(split) {
      for i, stretch in split.stretches key i {
        <Placed
          span={stretch.span}
          frame={viewport.days}
          class="stretch"
          class.last={stretch.span.last == split.bill.span.last}
          class.pointed={selection.pointed_stretch == i}
        />
      }
    }
    <Placed span={Span.between(store.today, store.today)} frame={viewport.days} class="today"/>
  </div>
}
