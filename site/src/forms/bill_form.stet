import editing { Draft }
import time { Date }
import ../rules/days { Span, date_of }
import ../rules/entries {
  Mistake, entered_meter, entered_name, entered_span, entered_standing_part, reading_advice,
}
import ../rules/house { Amount, Bill, BillKind, Spread, unsaved }
import ../state/drafts { BillDraft }
import ../state/editor
import ../state/selection
import ../state/store
import ../state/viewport
import ../views/wording { day_text }
import ./fields { AmountField, DateField }
import ./frame { DeleteButton, Frame }
import ./meter_fields { MeterFields }
import ./shared_by { SharedBy }

table explanation(kind: BillKind) -> Str {
  :rent     => "The whole house’s rent, which is divided by the rooms that people hold."
  :standing => "A cost that’s the same whoever is home, such as internet. The tenants share each day equally."
  :usage    => "A cost that comes from being here, such as electricity. Each night is shared by those who sleep here."
}

table effect_of(spread: Spread) -> Str {
  :by_day      => "Someone who’s home alone pays for the whole day."
  :by_sleepers => "A night costs more when more sleep here, guests included."
}

pub view BillForm(draft: BillDraft) {
  var kind = draft.kind
  var name = draft.name
  var amount = Draft.of(draft.amount)
  var paid_by = draft.paid_by
  var first = Draft<Date?>.of(date_of(draft.span.first))
  var last = Draft<Date?>.of(date_of(draft.span.last))
  var standing_part = Draft.of(draft.standing_part)
  var spread = draft.spread
  var meter = Draft.of(draft.meter)
  var left_out = draft.left_out
  live has_options = @standing_part.is_on()
    or @spread != :by_day
    or @meter.opening.is_on()
    or @meter.closing.is_on()
    or not @meter.dated.is_empty()
  var starts_open = @has_options
  live dates: Span? = some(entered_span(@first.value(), @last.value())) catch _ { none }

  fn save() {
    var bill = Bill {
      id: draft.id,
      kind: @kind,
      name: entered_name(@name),
      amount: @amount.value() else fail Mistake { advice: "Enter the amount." },
      span: entered_span(@first.value(), @last.value()),
      paid_by: @paid_by,
      left_out: if @kind == :rent { [] } else { @left_out.sorted() },
    }

    if @kind == :usage {
      bill.standing_part = entered_standing_part(@standing_part.value(), bill.amount)
      bill.spread = @spread
      readings = @meter.value() else fail Mistake { advice: reading_advice }
      bill.meter = entered_meter(readings, day => day_text(day))
    }

    if not editor.submit(:put_bill(bill)) { return }
    selection.choose(if bill.id == unsaved { store.saved.newest_id() } else { bill.id })
    viewport.bring_into_view(bill.span)
  }

  <Frame title={if draft.id == unsaved { "Add a bill" } else { "Edit bill" }} save={save}>
    view more_buttons() { <DeleteButton item={draft.id}/> }
    <div class="segmented" role="group" aria-label="Kind">
      for choice in BillKind.all {
        <button type="button" aria-pressed={choice == @kind} on.click={@kind = choice}>
          {choice.title}
        </button>
      }
    </div>
    <p class="muted">{explanation(@kind)}</p>
    <div class="pair">
      <label>"Name" <input autofocus value={edit @name}/></label>
      <AmountField label="Amount" name="the amount" amount={edit @amount}/>
      <DateField label="First day" date={edit @first}/>
      <DateField label="Last day" date={edit @last}/>
    </div>
    <label>
      "Paid by"
      <select value={edit @paid_by}>
        <option value="">"Everyone pays their own share"</option>
        for person in store.saved.people { <option value={person.id}>{person.name}</option> }
      </select>
    </label>
    if @kind != :rent {
      <SharedBy left_out={edit @left_out}/>
    } else if not @left_out.is_empty() {
      <p class="alert warning">"Rent can’t leave anyone out. Saving this puts everyone back in."</p>
    }
    // These are only hidden, since a half-typed date would be lost with its field.
    <details class="options" open={@starts_open} hidden={@kind != :usage}>
      <summary>"Standing part, spread and meter readings"</summary>
      <fieldset class="stack" disabled={@kind != :usage}>
        <AmountField
          label="Standing part, if any"
          name="the standing part"
          amount={edit @standing_part}
        />
        <p class="muted">"It’s included in the amount, and the tenants share it, home or away."</p>
        <label>
          "How usage is spread"
          <select value={edit @spread}>
            for choice in Spread.all { <option value={choice.name}>{choice.title}</option> }
          </select>
        </label>
        <p class="muted">{effect_of(@spread)}</p>
        <MeterFields meter={edit @meter} span={@dates}/>
      </fieldset>
    </details>
    if @kind != :usage and @has_options {
      <p class="alert warning">
        "Only a usage bill has a standing part, a spread or readings. Saving this drops them."
      </p>
    }
  </Frame>
}
