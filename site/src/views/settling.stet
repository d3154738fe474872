// Who should pay whom, and the repayments that have been made.
import icons { Icon }
import ../rules/house { Money, Payer, Repayment, landlord_name, unsaved }
import ../rules/settle { Transfer }
import ../state/ledger
import ../state/store
import ./payers { payer_color, payer_name }
import ./wording { day_text, money, person_name }

pub view Settling() {
  <section class="panel settling" aria-label="Settle up" tabindex="-1">
    <h2>"Settle up"</h2>
    <p class="muted">"For the bills that one housemate paid for everyone."</p>
    if ledger.transfers.is_empty() {
      <p class="all-square"><Icon name={icons.circle_check}/>"Nobody owes anybody."</p>
    }
    <ul class="transfers">
      for transfer in ledger.transfers key (transfer.from, transfer.to) {
        <li>
          <span class="dotted color-{payer_color(transfer.from)}">{transfer_text(transfer)}</span>
          <strong>{money(transfer.cents)}</strong>
          <button
            class="small"
            aria-label="Mark paid: {transfer_text(transfer)}"
            on.click={mark_paid(transfer)}
          >
            "Mark paid"
          </button>
        </li>
      }
    </ul>
    if not store.saved.repayments.is_empty() { <Repayments/> }
  </section>
}

view Repayments() {
  <h3 class="group-title">"Already repaid"</h3>
  <ul class="repayments">
    for repayment in store.saved.repayments.reversed() {
      text = "{name_of(repayment.from)} paid {name_of(repayment.to)}"
      <li>
        <span>{text} " " <small class="muted">{day_text(repayment.day)}</small></span>
        <span>{money(repayment.amount.units)}</span>
        <button
          class="ghost icon small"
          aria-label="Delete: {text}"
          on.click={store.apply(:remove(repayment.id))}
        >
          <Icon name={icons.x}/>
        </button>
      </li>
    }
  </ul>
}

pub fn transfer_text(transfer: Transfer) -> Text {
  "{payer_name(transfer.from)} pays {payer_name(transfer.to)}"
}

fn name_of(payer: Payer) -> Text {
  if payer is :housemate(id) { person_name(id) } else { landlord_name }
}

fn mark_paid(transfer: Transfer) {
  payers = store.saved.payers()
  repayment = Repayment {
    id: unsaved,
    from: payers[transfer.from],
    to: payers[transfer.to],
    amount: Money.units(transfer.cents),
    day: store.today,
  }

  store.apply(:put_repayment(repayment))
}
