part of fairness

proof fn night_costs_less(at: Size, terms: Terms, roll: [Presence], new_roll: [Presence]) {
  require terms.kind == :usage and has_left(at, roll, new_roll) and has_others_to_pay(at, new_roll)
  require can_be_shared(terms.unit.value(), crowd_in(roll))
  claim due(terms, [], new_roll, at) < due(terms, [], roll, at)

  (unit, heads, new_heads) = (terms.unit.value(), head_counts(roll), head_counts(new_roll))
  one_fewer_in_all(at, heads, new_heads)
  crowd_is_the_same(at, roll, new_roll)
  groups_can_share(unit, roll)
  groups_can_share(unit, new_roll)
  prove due(terms, [], roll, at) == portion(unit, heads, at)
  if new_heads.sum() > 0 {
    prove due(terms, [], new_roll, at) == portion(unit, new_heads, at)
    others_add_to_sum(at, new_heads)
    one_head_fewer(unit / heads.sum(), unit / new_heads.sum(), heads[at], heads.sum())
  } else {
    // They were paying for the whole night, and now they share it with another tenant.
    prove due(terms, [], roll, at) == unit
    others_add_to_sum(at, one_per_tenant(new_roll))
    prove due(terms, [], new_roll, at) == unit / one_per_tenant(new_roll).sum()
  }
}

proof fn others_add_to_sum(at: Size, heads: [Size]) {
  require at < heads.size and any i, count in heads { i != at and count > 0 }
  claim heads[at] < heads.sum()
}

proof fn nights_cost_less(
  at: Size,
  terms: Terms,
  nights: [Stretch],
  new_nights: [Stretch],
  cheaper: Size,
) {
  require terms.kind == :usage and has_left_some(at, nights, new_nights) and cheaper < nights.size
  require every night in nights { can_be_shared(terms.unit.value(), crowd_in(night.roll)) }
  require due(terms, [], new_nights[cheaper].roll, at) < due(terms, [], nights[cheaper].roll, at)
  claim due_over(terms, new_nights, at) < due_over(terms, nights, at)

  if cheaper == 0 {
    nights_move_from(at, terms, nights[1..], new_nights[1..], at)
  } else {
    nights_move_from(at, terms, nights[..1], new_nights[..1], at)
    nights_cost_less(at, terms, nights[1..], new_nights[1..], cheaper - 1)
  }
}

proof fn night_saves(at: Size, terms: Terms, night: Stretch, new_night: Stretch, most: Size) {
  require terms.kind == :usage and is_left_to_others(at, night, new_night)
  require can_be_shared(terms.unit.value(), crowd_in(night.roll))
    and head_counts(night.roll).sum() <= most
  claim due(terms, [], new_night.roll, at) == 0
  claim due(terms, [], night.roll, at) * most >= terms.unit.value()

  (unit, heads) = (terms.unit.value(), head_counts(night.roll))
  groups_can_share(unit, night.roll)
  prove heads[at] >= 1 and heads.sum() >= 1
}

// What's saved over the first `count` nights.
proof fn nights_save(
  at: Size,
  terms: Terms,
  nights: [Stretch],
  new_nights: [Stretch],
  most: Size,
  count: Size,
) {
  require terms.kind == :usage and has_left_some(at, nights, new_nights) and count <= nights.size
  require every night in nights {
    can_be_shared(terms.unit.value(), crowd_in(night.roll))
      and head_counts(night.roll).sum() <= most
  }

  claim (due_over(terms, nights[..count], at) - due_over(terms, new_nights[..count], at)) * most
    >= terms.unit.value() * nights_left_to_others(at, nights[..count], new_nights)

  if count > 0 {
    (night, new_night) = (nights[count - 1], new_nights[count - 1])
    nights_save(at, terms, nights, new_nights, most, count - 1)
    one_more_night(at, nights, new_nights, count - 1)
    prove due_over(terms, nights[..count], at)
      == due_over(terms, nights[..count - 1], at) + due(terms, [], night.roll, at)
    prove due_over(terms, new_nights[..count], at)
      == due_over(terms, new_nights[..count - 1], at) + due(terms, [], new_night.roll, at)
    if night.roll != new_night.roll { night_moves_from(at, terms, night.roll, new_night.roll, at) }
    if is_left_to_others(at, night, new_night) { night_saves(at, terms, night, new_night, most) }
  }
}

proof fn one_more_night(at: Size, nights: [Stretch], new_nights: [Stretch], i: Size) {
  require i < nights.size == new_nights.size
  claim nights_left_to_others(at, nights[..i + 1], new_nights)
    == nights_left_to_others(at, nights[..i], new_nights)
      + if is_left_to_others(at, nights[i], new_nights[i]) { 1 } else { 0 }
}

proof fn rounding_keeps_saving(
  total: Size,
  weights: [Int],
  shares: [Size],
  new_weights: [Int],
  new_shares: [Size],
  at: Size,
) {
  require is_apportioned(shares, total, weights) and is_apportioned(new_shares, total, new_weights)
  require at < weights.size == new_weights.size and weights.sum() == new_weights.sum()
  claim (shares[at] - new_shares[at] + 2) * weights.sum() > total * (weights[at] - new_weights[at])
}

proof fn saving_in_cents(
  saved: Int,
  amount: Int,
  parts: Int,
  unit: Int,
  days: Int,
  most: Int,
  nights: Int,
) {
  require amount > 0 and unit > 0 and most > 0
  require (saved + 2) * (unit * days) > amount * parts and parts * most >= unit * nights
  claim (saved + 2) * days * most > amount * nights
}
