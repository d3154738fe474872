// A house together with the split of each of its bills.
import ./changes { changed, is_span_set }
import ./days { Day, Span }
import ./house { Bill, BillKind, House, Id, Stay, StayKind }
import ./presence { has_stay, roll_call, rooms_in, stays_on }
import ./split { Split, can_split, split }
import ./stretches { days_of, periods_are_the_same }

part proofs/accounts

// The splits are frozen so that a preview can share them, and the page needn't copy or compare
// them.
pub type Accounts { pub readonly house: House, pub readonly splits: List<Frozen<Split>> }
  claim @splits.size == @house.bills.size
  claim every i, bill in @house.bills {
    can_split(@house, bill) and @splits[i].value == split(@house, bill)
  }

pub fn Accounts.new(house: House) -> Accounts {
  claim result.house == house

  var splits = List<Frozen<Split>>()
  for done, bill in house.bills {
    invariant splits.size == done

    splits.push(Frozen.of(split(house, bill)))
  }

  Accounts { house, splits }
}

// What the page shows while a bar is held.
pub data Preview { house: House, splits: List<Frozen<Split>> }

// How things would be if a stay or a bill were given this span. Only the bills that it touches are
// split again, which keeps each step of a drag quick after years of them.
pub fn Accounts.preview(self, id: Id, span: Span) -> Preview {
  // It's the house that letting go would save, with every figure that splitting afresh would give.
  claim result.house == (changed(@house, :set_span(id, span)) else @house)
  claim result.splits.size == result.house.bills.size
  claim every i, it in result.splits {
    is_up_to_date(it.value, result.house, result.house.bills[i])
  }

  house = changed(@house, :set_span(id, span))
    else return Preview { house: @house, splits: @splits }
  moved = @house.stays.filter(stay => stay.id == id)
  var splits = List<Frozen<Split>>()
  for i, bill in house.bills {
    if bill.id == id or moved.any(it => bill.span.overlap(it.span) != bill.span.overlap(span)) {
      splits.push(Frozen.of(split(house, bill)))
    } else {
      proof untouched_is_up_to_date(@splits[i], @house, house, id, span, bill)
      splits.push(@splits[i])
    }
  }

  Preview { house, splits }
}

pub spec fn is_up_to_date(shown: Split, house: House, bill: Bill) -> Bool {
  if can_split(house, bill) { shown == split(house, bill) }
}
