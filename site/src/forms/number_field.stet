// A field for an amount. Text that isn't one stops the form, which then has to say what to type.
import locale
import page { Window }
import ../rules/entries { amount_advice }
import ../rules/house { Amount }

pub view AmountField(label: Str, name: Str, edit amount: Amount?, on.refuse: Text) {
  var id = page.uuid()

  // This takes the place of the browser's own bubble, which would also have moved the focus.
  fn refuse(invalid: BasicEvent) {
    invalid.prevent_default()
    on.refuse(amount_advice(name, locale.decimal_mark()))
    Window.focus("field-{@id}")
  }

  <label>
    {label}
    <input id="field-{@id}" inputmode="decimal" value={edit @amount} on.invalid={refuse(event)}/>
  </label>
}
