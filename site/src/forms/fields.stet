// The fields whose entry may not be readable. Such an entry stays in its field, and makes it
// invalid, which stops the form. Its value is none meanwhile, as a blank one's is.
//
// Each is tied to a Draft. A field that's tied to a plain var is emptied when a click changes the
// page, and the form would then save without it.
import browser
import editing { Draft }
import locale
import page { Window }
import time { Date }
import ../rules/entries { amount_advice, size_advice, unreadable_reading_advice }
import ../rules/house { Amount, RoomSize }
import ../state/editor

// The browser knows of a date that's half typed or impossible, but would allow a six-digit year.
pub view DateField(label: Str, edit date: Draft<Date?>) {
  <label>
    {label} <input type="date" max="9999-12-31" value={edit @date} on.invalid={unfold(event)}/>
  </label>
}

pub view AmountField(label: Str, name: Str, edit amount: Draft<Amount?>) {
  <NumberField
    label={label}
    has_value={@amount.value() is not none}
    advice={amount_advice(name, locale.decimal_mark())}
    inputmode="decimal"
    value={edit @amount}
  />
}

pub view ReadingField(label: Str, edit number: Draft<F64?>) {
  <NumberField
    label={label}
    has_value={@number.value() is not none}
    advice={unreadable_reading_advice(@number.text(), locale.decimal_mark())}
    inputmode="decimal"
    value={edit @number}
  />
}

pub view SizeField(edit size: Draft<RoomSize?>) {
  <NumberField
    label="Size"
    has_value={@size.value() is not none}
    advice={size_advice}
    inputmode="numeric"
    value={edit @size}
  />
}

// `advice` says what to type, and is shown when the field stops its form. A Draft can't be generic,
// so the caller ties the field.
view NumberField(label: Str, has_value: Bool, advice: Str, ...input) {
  var id = page.uuid()

  // A field that has no value is only valid if it's blank.
  live pattern: Text? = if has_value { none } else { `\s*` }

  // This takes the place of the browser's own bubble, which would also have moved the focus.
  fn refuse(invalid: BasicEvent) {
    invalid.prevent_default()
    unfold(invalid)
    Window.focus("field-{@id}")
    editor.refuse(advice)
  }

  <label>
    {label}
    <input id="field-{@id}" pattern={@pattern} on.invalid={refuse(event)} .../>
  </label>
}

// A field that's folded away can't take the focus.
fn unfold(invalid: BasicEvent) {
  field = browser.event_of(invalid.handle)?.target?.as<Element>() else return
  if field.closest("details")?.as<HTMLDetailsElement>() is some(fold) { fold.open = true }
}
