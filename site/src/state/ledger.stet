// The shares that the page shows, which follow a bar while it's dragged.
import ../rules/changes { changed }
import ../rules/house { Bill, House }
import ../rules/settle { balances_of, transfers_to_settle }
import ../rules/split { Split, split }
import ./dragging
import ./store
import ./viewport

live saved_splits = store.saved.bills.map(bill => split(store.saved, bill))

pub live house = with_drag(store.saved)

pub live splits = List.filled_by(@house.bills.size, i => {
  if is_touched_by_drag(@house.bills[i]) {
    split(@house, @house.bills[i])
  } else {
    @saved_splits[i]
  }
})

pub live transfers = transfers_to_settle(balances_of(@house, @splits))

fn with_drag(saved: House) -> House {
  move = dragging.move else return saved
  changed(saved, :set_span(move.id, move.to)) else saved
}

// Only these bills are split again at each step of a drag, which keeps it quick after years of
// them.
fn is_touched_by_drag(bill: Bill) -> Bool {
  move = dragging.move else return false
  bill.id == move.id or bill.span.overlap(move.from) != bill.span.overlap(move.to)
}

// What a payer is charged for all the bills that are at least partly in view.
pub fn cents_in_view(payer: Size) -> Int { total_in_view(@splits, payer) }

// The same, as it was before any drag that's under way.
pub fn saved_cents_in_view(payer: Size) -> Int { total_in_view(@saved_splits, payer) }

fn total_in_view(all: [Split], payer: Size) -> Int {
  all.sum(it => if viewport.shows(it.bill.span) { it.shares[payer].cents } else { 0 })
}
