// The shares that the page shows.
import ../rules/split { Split, split }
import ./store
import ./viewport

pub live house = store.saved
pub live splits = @house.bills.map(bill => split(@house, bill))

// What a payer is charged for all the bills that are at least partly in view.
pub fn cents_in_view(payer: Size) -> Int {
  @splits.sum(it => if viewport.shows(it.bill.span) { it.shares[payer].cents } else { 0 })
}
