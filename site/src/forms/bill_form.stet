import time { Date }
import ../rules/days { date_of }
import ../rules/entries { Mistake, entered_name, entered_span }
import ../rules/house { Amount, Bill, BillKind, unsaved }
import ../state/editor { BillDraft }
import ../state/selection
import ../state/store
import ../state/viewport
import ./frame { DeleteButton, Frame }
import ./number_field { AmountField }

table explanation(kind: BillKind) -> Str {
  :rent     => "The whole house’s rent, which is divided by the rooms that people hold."
  :standing => "A cost that’s the same whoever is home, such as internet. The tenants share each day equally."
  :usage    => "A cost that comes from being here, such as electricity. Each night is shared by those who sleep here."
}

pub view BillForm(draft: BillDraft) {
  var kind = draft.kind
  var name = draft.name
  var amount: Amount? = draft.amount
  var paid_by = draft.paid_by
  var first: Date? = date_of(draft.span.first)
  var last: Date? = date_of(draft.span.last)
  var advice = ""

  fn save() {
    bill = Bill {
      id: draft.id,
      kind: @kind,
      name: entered_name(@name),
      amount: @amount else fail Mistake { advice: "Enter the amount." },
      span: entered_span(@first, @last),
      paid_by: @paid_by,
    }

    if not editor.submit(:put_bill(bill)) { return }
    selection.choose(if bill.id == unsaved { store.saved.newest_id() } else { bill.id })
    viewport.bring_into_view(bill.span)
  }

  <Frame
    title={if draft.id == unsaved { "Add a bill" } else { "Edit bill" }}
    advice={@advice}
    on.save={save() catch mistake { @advice = mistake.advice }}
  >
    view more_buttons() { <DeleteButton item={draft.id}/> }
    <div class="segmented" role="group" aria-label="Kind">
      for choice in BillKind.all {
        <button type="button" aria-pressed={choice == @kind} on.click={@kind = choice}>
          {choice.title}
        </button>
      }
    </div>
    <p class="muted">{explanation(@kind)}</p>
    <div class="pair">
      <label>"Name" <input autofocus value={edit @name}/></label>
      <AmountField
        label="Amount"
        name="the amount"
        amount={edit @amount}
        on.refuse={@advice = value}
      />
      <label>"First day" <input type="date" value={edit @first}/></label>
      <label>"Last day" <input type="date" value={edit @last}/></label>
    </div>
    <label>
      "Paid by"
      <select value={edit @paid_by}>
        <option value="">"Everyone pays their own share"</option>
        for person in store.saved.people { <option value={person.id}>{person.name}</option> }
      </select>
    </label>
  </Frame>
}
