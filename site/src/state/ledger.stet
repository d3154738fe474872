// The shares that the page shows, which follow a bar while it's dragged.
import ../rules/accounts { Accounts }
import ../rules/settle { balances_of, transfers_to_settle }
import ../rules/split { Split }
import ./dragging
import ./store
import ./viewport

live saved = Accounts(store.saved)
live dragged = dragging.move.map(move => @saved.preview(move.id, move.to))

pub live house = @dragged?.house else @saved.house
pub live splits = @dragged?.splits else @saved.splits
pub live transfers = transfers_to_settle(balances_of(@house, @splits))

// What a payer is charged for all the bills that are at least partly in view.
pub fn cents_in_view(payer: Size) -> Int { total_in_view(@splits, payer) }

// The same, as it was before any drag that's under way.
pub fn saved_cents_in_view(payer: Size) -> Int { total_in_view(@saved.splits, payer) }

fn total_in_view(all: [Frozen<Split>], payer: Size) -> Int {
  all.sum(it => if viewport.shows(it.bill.span) { it.shares[payer].cents } else { 0 })
}
