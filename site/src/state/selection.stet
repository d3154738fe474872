// The bill whose breakdown is open.
import ../rules/house { Id }
import ./ledger
import ./viewport

var chosen: Id? = none

// Until one is chosen, it's the newest of those in view.
pub live split = ledger.splits.first_where(it => @chosen == it.bill.id)
  else ledger.splits.last_where(it => viewport.shows(it.bill.span))

// The stretch that the pointer is on in the breakdown, which the calendar highlights.
pub var pointed_stretch: Int? = none

pub fn choose(bill: Id) { @chosen = bill }

pub fn point_at(stretch: Int?) { @pointed_stretch = stretch }
