part of being_away

// This payer sleeps here, or is a tenant when nobody does.
spec fn pays_for(roll: [Presence], payer: Int) -> Bool {
  roll.get(payer) is some(it)
    and (it.sleepers() > 0 or (it.is_tenant and every other in roll { other.sleepers() == 0 }))
}

// Whoever is left to pay owes more for the night, unless the night itself is lighter.
proof fn someone_else_pays(
  at: Size,
  terms: Terms,
  roll: [Presence],
  new_roll: [Presence],
  payer: Size,
) {
  require terms.kind == :usage
    and has_left(at, roll, new_roll)
    and payer != at
    and pays_for(new_roll, payer)
  require can_be_shared(terms.unit.value(), crowd_in(roll))
  claim weighed_due(terms, new_roll, payer) > 0
  claim weighed_due(terms, new_roll, payer) > weighed_due(terms, roll, payer)
    or weight_of_night(terms.spread, new_roll) < weight_of_night(terms.spread, roll)

  (unit, heads, new_heads) = (terms.unit.value(), head_counts(roll), head_counts(new_roll))
  one_fewer_in_all(at, heads, new_heads)
  crowd_is_the_same(at, roll, new_roll)
  groups_can_share(unit, roll)
  groups_can_share(unit, new_roll)
  prove due(terms, [], roll, payer) == portion(unit, heads, payer)
  if new_heads.sum() > 0 {
    prove new_heads[payer] > 0 and heads[payer] == new_heads[payer]
    prove due(terms, [], new_roll, payer) == portion(unit, new_heads, payer)
    one_head_fewer(unit / heads.sum(), unit / new_heads.sum(), heads[at], heads.sum())
    prove due(terms, [], new_roll, payer) > due(terms, [], roll, payer) >= 0
  } else {
    // The traveler was paying for the whole night, and now shares it with this tenant.
    prove heads[payer] == 0 and due(terms, [], roll, payer) == 0
    prove one_per_tenant(new_roll)[payer] == 1 and one_per_tenant(new_roll).sum() > 0
    prove due(terms, [], new_roll, payer) == unit / one_per_tenant(new_roll).sum()
    prove due(terms, [], new_roll, payer) > 0
  }
}

// The traveler saves whatever anyone else pays extra.
proof fn nights_cost_less(
  at: Size,
  terms: Terms,
  nights: [Stretch],
  new_terms: Terms,
  new_nights: [Stretch],
  periods: [Period],
  cheaper: Size,
) {
  require are_comparable(at, terms, nights, new_terms, new_nights, periods)
    and cheaper < nights.size

  spec (roll, new_roll) = (nights[cheaper].roll, new_nights[cheaper].roll)
  spec count = roll.size + 1

  require is_charged_in_full(terms, nights, count)
    and is_charged_in_full(new_terms, new_nights, count)
  require has_left(at, roll, new_roll)
    and has_others_to_pay(at, new_roll)
    and periods[nights[cheaper].period].used > 0

  spec (weight, new_weight) = (weight_over(terms, nights), weight_over(new_terms, new_nights))
  claim due_over(new_terms, new_nights, at) * weight < due_over(terms, nights, at) * new_weight

  before = scaled(dues(terms, nights, count), new_weight)
  after = scaled(dues(new_terms, new_nights, count), weight)
  others_parts_rise(at, terms, nights, new_terms, new_nights, periods, count)
  others_gains_are_a_loss(at, before, after)
  prove every payer in 0..roll.size {
    if payer != at and pays_for(new_roll, payer) { before[payer] < after[payer] }
  } by {
    someone_else_pays(at, terms, roll, new_roll, payer)
    night_rises(at, terms, nights, new_terms, new_nights, periods, payer, cheaper)
    part_rises(at, terms, nights, new_terms, new_nights, periods, payer)
  }

  prove after[at] < before[at]
}

proof fn usage_saves(at: Size, before: House, after: House, bill: Bill, most: Size) {
  require at < before.people.size and is_away_more(at, before, after) and bill.kind == :usage
  require bill.spread == :by_day and can_split(before, bill) and can_split(after, bill)

  spec (days, new_days) = (days_of(before, bill), days_of(after, bill))
  spec terms = terms_for(before, bill, days)
  spec (cents, new_cents) = (split(before, bill).main.cents(), split(after, bill).main.cents())

  require most > 0 and every day in days { head_counts(day.roll).sum() <= most }

  claim (cents[at] - new_cents[at] + 2) * weight_over(terms, days) * most
    > bill.main_cents() * weight_left_to_others(at, terms, days, new_days)

  count = before.people.size + 1
  nights_compare(at, before, after, bill)
  trips_keep_weights(at, terms, days, new_days)
  nights_save(at, terms, days, new_days, most, days.size)
  rounding_keeps_saving(
    bill.main_cents(),
    dues(terms, days, count),
    cents,
    dues(terms, new_days, count),
    new_cents,
    at,
  )
  saving_in_cents(
    cents[at] - new_cents[at],
    bill.main_cents(),
    due_over(terms, days, at) - due_over(terms, new_days, at),
    terms.unit.value(),
    weight_over(terms, days),
    most,
    weight_left_to_others(at, terms, days, new_days),
  )
}

proof fn trips_keep_weights(at: Size, terms: Terms, nights: [Stretch], new_nights: [Stretch]) {
  require terms.spread == :by_day and has_left_some(at, nights, new_nights)
  claim weight_over(terms, new_nights) == weight_over(terms, nights)

  prove every i, night in nights { weight_in(terms, new_nights[i]) == weight_in(terms, night) }
}

// If every night weighs the same, they can be counted instead.
proof fn like_nights_are_counted(
  at: Size,
  terms: Terms,
  nights: [Stretch],
  new_nights: [Stretch],
  saved: Int,
  most: Int,
  amount: Int,
) {
  require nights.size == new_nights.size and weight_over(terms, nights) > 0
  require every night in nights {
    weight_of_day(terms, night) * nights.size == weight_over(terms, nights)
  }

  require saved * weight_over(terms, nights) * most
    > amount * weight_left_to_others(at, terms, nights, new_nights)
  claim saved * nights.size * most > amount * nights_left_to_others(at, nights, new_nights)

  weight = weight_of_day(terms, nights[0])
  like_nights_add_up(at, terms, nights, new_nights, weight, nights.size)
}

proof fn like_nights_add_up(
  at: Size,
  terms: Terms,
  nights: [Stretch],
  new_nights: [Stretch],
  weight: Int,
  count: Int,
) {
  require 0 <= count <= nights.size == new_nights.size
    and every night in nights { weight_of_day(terms, night) == weight }
  claim weight_left_to_others(at, terms, nights[..count], new_nights)
    == weight * nights_left_to_others(at, nights[..count], new_nights)

  if count > 0 {
    like_nights_add_up(at, terms, nights, new_nights, weight, count - 1)
    one_more_night(at, terms, nights, new_nights, count - 1)
  }
}

proof fn night_saves(at: Size, terms: Terms, night: Stretch, new_night: Stretch, most: Size) {
  require terms.kind == :usage and is_left_to_others(at, night, new_night)
  require can_be_shared(terms.unit.value(), crowd_in(night.roll))
    and head_counts(night.roll).sum() <= most
  claim due(terms, [], new_night.roll, at) == 0
  claim due(terms, [], night.roll, at) * most >= terms.unit.value()

  (unit, heads) = (terms.unit.value(), head_counts(night.roll))
  groups_can_share(unit, night.roll)
  prove heads[at] >= 1 and heads.sum() >= 1
}

// What's saved over the first `count` nights.
proof fn nights_save(
  at: Size,
  terms: Terms,
  nights: [Stretch],
  new_nights: [Stretch],
  most: Size,
  count: Size,
) {
  require terms.kind == :usage and terms.spread == :by_day
  require has_left_some(at, nights, new_nights) and count <= nights.size
  require every night in nights {
    can_be_shared(terms.unit.value(), crowd_in(night.roll))
      and head_counts(night.roll).sum() <= most
  }

  claim (due_over(terms, nights[..count], at) - due_over(terms, new_nights[..count], at)) * most
    >= terms.unit.value() * weight_left_to_others(at, terms, nights[..count], new_nights)

  if count > 0 {
    (night, new_night) = (nights[count - 1], new_nights[count - 1])
    nights_save(at, terms, nights, new_nights, most, count - 1)
    one_more_night(at, terms, nights, new_nights, count - 1)
    prove due_over(terms, nights[..count], at)
      == due_over(terms, nights[..count - 1], at) + due_in(terms, night, at)
    weighed_night_saves(at, terms, night, new_night, most)
  }
}

proof fn weighed_night_saves(
  at: Size,
  terms: Terms,
  night: Stretch,
  new_night: Stretch,
  most: Size,
) {
  require terms.kind == :usage and terms.spread == :by_day
  require night.span.first == night.span.last
    and new_night.span == night.span
    and new_night.period == night.period
  require night.roll == new_night.roll or has_left(at, night.roll, new_night.roll)
  require can_be_shared(terms.unit.value(), crowd_in(night.roll))
    and head_counts(night.roll).sum() <= most
  claim (due_in(terms, night, at) - due_in(terms, new_night, at)) * most
    >= terms.unit.value()
      * if is_left_to_others(at, night, new_night) { weight_of_day(terms, night) } else { 0 }

  due_is_weighed(terms, terms, night, at)
  due_is_weighed(terms, terms, new_night, at)
  if night.roll != new_night.roll { night_moves_from(at, terms, night.roll, new_night.roll, at) }
  if is_left_to_others(at, night, new_night) { night_saves(at, terms, night, new_night, most) }
}

proof fn one_more_night(at: Size, terms: Terms, nights: [Stretch], new_nights: [Stretch], i: Int) {
  require 0 <= i < nights.size == new_nights.size

  spec is_left = is_left_to_others(at, nights[i], new_nights[i])
  claim nights_left_to_others(at, nights[..i + 1], new_nights)
    == nights_left_to_others(at, nights[..i], new_nights) + if is_left { 1 } else { 0 }
  claim weight_left_to_others(at, terms, nights[..i + 1], new_nights)
    == weight_left_to_others(at, terms, nights[..i], new_nights)
      + if is_left { weight_of_day(terms, nights[i]) } else { 0 }
}

proof fn rounding_keeps_saving(
  total: Size,
  weights: [Int],
  shares: [Size],
  new_weights: [Int],
  new_shares: [Size],
  at: Size,
) {
  require is_apportioned(shares, total, weights) and is_apportioned(new_shares, total, new_weights)
  require at < weights.size == new_weights.size and weights.sum() == new_weights.sum()
  claim (shares[at] - new_shares[at] + 2) * weights.sum() > total * (weights[at] - new_weights[at])
}

proof fn saving_in_cents(
  saved: Int,
  amount: Int,
  parts: Int,
  unit: Int,
  days: Int,
  most: Int,
  nights: Int,
) {
  require amount > 0 and unit > 0 and most > 0
  require (saved + 2) * (unit * days) > amount * parts and parts * most >= unit * nights
  claim (saved + 2) * days * most > amount * nights
}
