part of only_tenants_pay

pub proof fn nothing_is_charged(
  charge: Charge,
  terms: Terms,
  stretches: [Stretch],
  stretch: Size,
  at: Size,
) {
  require is_itemized(charge, terms, stretches)
    and stretch < stretches.size
    and at < charge.shares.size
  require at < stretches[stretch].roll.size and not stretches[stretch].roll[at].is_tenant
  claim charge.parts[stretch][at].value() == 0
  claim charge.shares[at].by_stretch[stretch] == 0

  nothing_is_due(terms, stretches[stretch].rooms, stretches[stretch].roll, at)
}

proof fn nothing_is_due(terms: Terms, rooms: [Room], roll: [Presence], at: Size) {
  require at < roll.size and not roll[at].is_tenant
  claim due(terms, rooms, roll, at) == 0

  rate = rate_for(terms.unit.value(), rooms)
  prove every room in rooms { due_for_room(terms.rule, rate, room, roll, at) == 0 }
}
