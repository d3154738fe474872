// How a payer is named and colored. Each is known by their position in `House.payers`.
import ../rules/house { color_count, landlord_name }
import ../state/ledger

const landlord_color = color_count

pub fn payer_name(payer: Size) -> Text { ledger.house.people.get(payer)?.name else landlord_name }

pub fn payer_color(payer: Size) -> Int {
  person = ledger.house.people.get(payer) else return landlord_color
  person.color
}

// A band of each payer's color, in proportion to their weight.
pub view Bands(weights: [Size]) {
  whole = F64(weights.sum())

  for payer, weight in weights key payer {
    if weight == 0 { continue }
    <span
      class="band color-{payer_color(payer)}"
      style.flex-basis="{100.0 * F64(weight) / whole}%"
    ></span>
  }
}
