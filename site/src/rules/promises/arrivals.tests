import ../helpers { april_bill }
import ../house { Amount }
import ../sketches { HouseSketch, Offset, UtilitySketch, around_april }

test "in any house, a newcomer to any room changes no share of a bill that ended the day before" (
  sketch: HouseSketch,
  amount: Amount,
  utility: UtilitySketch,
  from: Offset,
  to: Offset,
) {
  (before, span) = (sketch.house(), around_april(from, to))
  newcomer = Person { id: unsaved, name: "Di" }
  for room in before.rooms + [before.typical_room("Di’s room")] {
    after = changed(before, :move_in(newcomer, room, Span.onward(span.last + 1)))
      else panic("it was refused")
    plain = BillKind.all.map(kind => Bill { ..april_bill(kind, amount), span })
    for bill in plain + [utility.bill(span: span)] {
      var cents = split(before, bill).cents()
      cents.insert(before.people.size, 0)
      expect split(after, bill).cents() == cents
    }
  }
}

test "in any house, a new room changes no figure of rent that ended the day before" (
  sketch: HouseSketch,
  amount: Amount,
  from: Offset,
  to: Offset,
) {
  (before, bill) =
    (sketch.house(), Bill { ..april_bill(:rent, amount), span: around_april(from, to) })
  room = Room { ..before.typical_room("Box"), span: Span.onward(bill.span.last + 1) }
  after = changed(before, :put_room(room)) else panic("it was refused")
  expect split(after, bill) == split(before, bill)
}
