// The house, as it's saved in this browser.
import locale
import storage
import ../rules/days { Day, nearest_day }
import ../rules/example { example_house }
import ../rules/house { read_house }

pub var today = read_today()

live slot = storage.slot("house", example_house(@today), from_text: read_house)
pub live saved = @slot.value

fn read_today() -> Day {
  date = locale.local_date(Clock.now()) else panic("the device's clock has a date")
  nearest_day(date.day_number())
}

task follow_the_date {
  loop {
    await sleep(10m)
    @today = read_today()
  }
}
