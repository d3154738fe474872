// The fields whose entry may not be readable. Such an entry stays in its field, and makes it
// invalid, which stops the form. Its value is none meanwhile, as a blank one's is.
//
// Each is tied to a Draft. A field that's tied to a plain var is emptied when a click changes the
// page, and the form would then save without it.
import browser
import editing { Draft }
import locale
import page { Window }
import time { Date }
import ../rules/entries { amount_advice, unreadable_reading_advice }
import ../rules/house { Amount, RoomSize }
import ../state/editor

// The browser knows of a date that's half typed or impossible, but would allow a six-digit year.
pub view DateField(label: Str, edit date: Draft<Date?>) {
  <label>
    {label} <input type="date" max="9999-12-31" value={edit @date} on.invalid={unfold(event)}/>
  </label>
}

// A number's field says what to type, when it stops its form.
pub view AmountField(label: Str, name: Str, edit amount: Draft<Amount?>) {
  var id = page.uuid()

  <label>
    {label}
    <input
      id="field-{@id}"
      inputmode="decimal"
      value={edit @amount}
      pattern={blank_unless(@amount.value() is not none)}
      on.invalid={
        focus_refused(event, @id)
        editor.refuse(amount_advice(name, locale.decimal_mark()))
      }
    />
  </label>
}

pub view ReadingField(label: Str, edit number: Draft<F64?>) {
  var id = page.uuid()

  <label>
    {label}
    <input
      id="field-{@id}"
      inputmode="decimal"
      value={edit @number}
      pattern={blank_unless(@number.value() is not none)}
      on.invalid={
        focus_refused(event, @id)
        editor.refuse(unreadable_reading_advice(@number.text(), locale.decimal_mark()))
      }
    />
  </label>
}

pub view SizeField(edit size: Draft<RoomSize?>) {
  var id = page.uuid()

  <label>
    "Size"
    <input
      id="field-{@id}"
      inputmode="numeric"
      value={edit @size}
      pattern={blank_unless(@size.value() is not none)}
      on.invalid={
        focus_refused(event, @id)
        editor.refuse("Enter a whole number from 1 to 999,999.")
      }
    />
  </label>
}

// A field that has no value is only valid if it's blank.
fn blank_unless(has_value: Bool) -> Text? {
  if has_value { none } else { `\s*` }
}

// This takes the place of the browser's own bubble, which would also have moved the focus.
fn focus_refused(invalid: BasicEvent, id: Str) {
  invalid.prevent_default()
  unfold(invalid)
  Window.focus("field-{id}")
}

// A field that's folded away can't take the focus.
fn unfold(invalid: BasicEvent) {
  field = browser.event_of(invalid.handle)?.target?.as<Element>() else return
  if field.closest("details")?.as<HTMLDetailsElement>() is some(fold) { fold.open = true }
}
