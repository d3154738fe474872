import ./helpers { april_bill }
import ./house { Amount }
import ./sketches { HouseSketch, Offset, UtilitySketch, around_april }

data BillSketch { kind: BillKind, amount: Amount, from: Offset, to: Offset }
type BillSketches = List<BillSketch> where 1 <= it.size <= 4

test "a preview of any bar at any dates is what saving it there gives" (
  sketch: HouseSketch,
  drawn: BillSketches,
  utility: UtilitySketch,
  bar: u8,
  from: Offset,
  to: Offset,
) {
  bills =
    drawn.map(it => Bill { ..april_bill(it.kind, it.amount), span: around_april(it.from, it.to) })
  house = sketch.house(bills: [utility.bill()] + bills)
  ids = house.bills.map(it => it.id) + house.stays.map(it => it.id).reversed()
  (id, span) = (ids[bar % ids.size], around_april(from, to))
  saved = Accounts(changed(house, :set_span(id, span)) else panic("it was refused"))
  expect Accounts(house).preview(id, span) == Preview { house: saved.house, splits: saved.splits }
}
