import ../helpers { april_bill }
import ../house { Amount, BillKind }
import ../sketches { HouseSketch, UtilitySketch }

test "in any house, whoever is charged for a stretch has a tenancy on each of its days" (
  sketch: HouseSketch,
  kind: BillKind,
  amount: Amount,
  utility: UtilitySketch,
) {
  house = sketch.house()
  divided = split(house, each(april_bill(kind, amount), utility.bill()))
  for at, person in house.people {
    tenancies = house.stays.filter(it => it.kind == :tenancy and it.person == person.id)
    for i, stretch in divided.stretches {
      if divided.parts_in(i)[at].is_zero() and divided.shares[at].by_stretch[i] == 0 { continue }
      for day in stretch.span.first..=stretch.span.last {
        expect tenancies.any(it => it.span.has(day))
      }
    }
  }
}
