// The part of a bill's form that has its meter readings.
import editing { Draft }
import icons { Icon }
import ../rules/days { Span, day_of }
import ../rules/entries { TypedMeter, TypedReading }
import ../rules/meter { is_counted }
import ./fields { DateField, ReadingField }

// `span` is the bill's, while both of its dates can be read.
pub view MeterFields(edit meter: Draft<TypedMeter>, span: Span?) {
  fn add_reading() {
    id = (@meter.dated.last()?.id.value() else 0) + 1
    @meter.dated.push(Draft.of(TypedReading { id }))
  }

  <div class="pair">
    <ReadingField label="Opening reading" number={edit @meter.opening}/>
    <ReadingField label="Closing reading" number={edit @meter.closing}/>
  </div>
  <p class="muted">
    "With both, you can add readings that were taken in between, as when someone left. "
    "Each is for the morning of its day."
  </p>
  for i, reading in @meter.dated {
    <div class="dated-reading">
      <DateField label="Day of reading {i + 1}" date={edit @meter.dated[i].date}/>
      <ReadingField label="Reading {i + 1}" number={edit @meter.dated[i].value}/>
      <button
        type="button"
        class="ghost icon"
        aria-label="Remove reading {i + 1}"
        on.click={@meter.dated.retain(it => it.id.value() != reading.id.value())}
      >
        <Icon name={icons.x}/>
      </button>
      if reading.date.value() is some(date)
          and day_of(date) is some(day)
          and span is some(days)
          and not is_counted(day, days) {
        <p class="alert warning" role="status">
          "This reading is kept, but isn’t counted. "
          "To count, it must be after the bill’s first day and no later than its last."
        </p>
      }
    </div>
  }
  <button type="button" class="small add-reading" on.click={add_reading()}>
    <Icon name={icons.plus}/>"Add a dated reading"
  </button>
}
