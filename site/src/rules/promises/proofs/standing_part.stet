part of standing_part

// The same days with the same tenants, whoever is away or has guests.
pub spec fn have_same_tenants(days: [Stretch], other_days: [Stretch]) -> Bool {
  days.size == other_days.size and every i, day in days {
    day.span == other_days[i].span
      and one_per_tenant(day.roll) == one_per_tenant(other_days[i].roll)
  }
}

pub spec fn is_standing_over(terms: Terms, days: [Stretch]) -> Bool {
  terms.kind == :standing
    and not days.is_empty()
    and every day in days { can_be_shared(terms.unit.value(), crowd_in(day.roll)) }
}

pub proof fn same_tenants_share_alike(
  amount: Size,
  count: Size,
  terms: Terms,
  days: [Stretch],
  cents: [Size],
  other_terms: Terms,
  other_days: [Stretch],
  other_cents: [Size],
) {
  require is_standing_over(terms, days) and is_standing_over(other_terms, other_days)
  require have_same_tenants(days, other_days) and cents.size <= Size.max_items()
  require is_apportioned(cents, amount, dues(terms, days, count))
  require is_apportioned(other_cents, amount, dues(other_terms, other_days, count))
  claim other_cents == cents

  (unit, other_unit) = (terms.unit.value(), other_terms.unit.value())
  (owed, other_owed) = (dues(terms, days, count), dues(other_terms, other_days, count))
  prove every payer in 0..count { owed[payer] * other_unit == other_owed[payer] * unit } by {
    same_tenants_owe_alike(terms, days, other_terms, other_days, payer, days.size)
  }

  same_parts_round_alike(amount, owed, cents, other_unit, other_owed, other_cents, unit)
}

proof fn same_tenants_owe_alike(
  terms: Terms,
  days: [Stretch],
  other_terms: Terms,
  other_days: [Stretch],
  payer: Int,
  count: Int,
) {
  require is_standing_over(terms, days) and is_standing_over(other_terms, other_days)
  require have_same_tenants(days, other_days) and 0 <= count <= days.size
  claim due_over(terms, days[..count], payer) * other_terms.unit.value()
    == due_over(other_terms, other_days[..count], payer) * terms.unit.value()

  if count > 0 {
    (day, other_day) = (days[count - 1], other_days[count - 1])
    same_tenants_owe_alike(terms, days, other_terms, other_days, payer, count - 1)
    dues_follow_the_unit(terms, day, other_terms, other_day, payer)
    prove due_in(terms, day, payer) * other_terms.unit.value()
      == due_in(other_terms, other_day, payer) * terms.unit.value()
    prove due_over(terms, days[..count], payer)
      == due_over(terms, days[..count - 1], payer) + due_in(terms, day, payer)
    prove due_over(other_terms, other_days[..count], payer)
      == due_over(other_terms, other_days[..count - 1], payer)
        + due_in(other_terms, other_day, payer)
  }
}

proof fn kinds_have_same_tenants(house: House, bill: Bill, other: Bill) {
  require bill.span == other.span
    and bill.left_out == other.left_out
    and days_of(house, bill) returns _
    and days_of(house, other) returns _

  spec (days, other_days) = (days_of(house, bill), days_of(house, other))
  claim have_same_tenants(days, other_days)

  prove every i, day in days {
    one_per_tenant(day.roll) == one_per_tenant(other_days[i].roll)
  } by {
    prove every at, person in house.people {
      day.roll[at].is_tenant == other_days[i].roll[at].is_tenant
    }
  }
}

proof fn standing_is_as_its_own_bill(house: House, bill: Bill, standing: Bill) {
  require standing.kind == :standing
    and standing.span == bill.span
    and standing.left_out == bill.left_out
    and bill.standing_part == standing.amount
  require can_split(house, bill) and can_split(house, standing)
  claim split(house, bill).standing is some(charge)
    and charge.cents() == split(house, standing).cents()

  (days, own_days) = (days_of(house, bill), days_of(house, standing))
  kinds_have_same_tenants(house, bill, standing)
  if split(house, bill).standing is some(charge) {
    same_tenants_share_alike(
      standing.amount.units,
      house.people.size + 1,
      terms_for(house, bill, days).standing(),
      days,
      charge.cents(),
      terms_for(house, standing, own_days),
      own_days,
      split(house, standing).main.cents(),
    )
  }
}

proof fn usage_is_as_its_own_bill(house: House, bill: Bill, usage: Bill) {
  require usage.kind == bill.kind and usage.span == bill.span and usage.standing_part is none
  require usage.spread == bill.spread and identical(usage.meter, bill.meter)
  require usage.left_out == bill.left_out
  require usage.amount.units == bill.main_cents()
    and can_split(house, bill)
    and can_split(house, usage)
  claim split(house, bill).main.cents() == split(house, usage).cents()

  (days, own_days) = (days_of(house, bill), days_of(house, usage))
  owed = dues(terms_for(house, bill, days), days, house.people.size + 1)
  same_parts_round_alike(
    bill.main_cents(),
    owed,
    split(house, bill).main.cents(),
    1,
    owed,
    split(house, usage).main.cents(),
    1,
  )
}
