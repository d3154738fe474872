part of due

pub proof fn multiple_can_be_shared(unit: Int, crowd: Int, factor: Int) {
  require can_be_shared(unit, crowd) and factor > 0
  claim can_be_shared(unit * factor, crowd) and (unit * factor) % factor == 0
}

pub proof fn groups_can_share(unit: Int, roll: [Presence]) {
  require can_be_shared(unit, crowd_in(roll))
  claim head_counts(roll).sum() == 0 or unit % head_counts(roll).sum() == 0
  claim one_per_tenant(roll).sum() == 0 or unit % one_per_tenant(roll).sum() == 0
}

pub proof fn portion_is_within_total(total: Int, heads: [Size], payer: Int) {
  require total >= 0
  claim 0 <= portion(total, heads, payer) <= total
}

// Apart from rent, a larger unit only makes everyone's parts larger in proportion.
pub proof fn dues_follow_the_unit(
  terms: Terms,
  day: Stretch,
  other_terms: Terms,
  other_day: Stretch,
  payer: Int,
) {
  require terms.kind == other_terms.kind and terms.kind != :rent
  require one_per_tenant(day.roll) == one_per_tenant(other_day.roll)
  require terms.kind == :standing or day.roll == other_day.roll
  require can_be_shared(terms.unit.value(), crowd_in(day.roll))
  require can_be_shared(other_terms.unit.value(), crowd_in(other_day.roll))
  claim due(terms, day.rooms, day.roll, payer) * other_terms.unit.value()
    == due(other_terms, other_day.rooms, other_day.roll, payer) * terms.unit.value()

  (unit, other_unit) = (terms.unit.value(), other_terms.unit.value())
  groups_can_share(unit, day.roll)
  groups_can_share(other_unit, other_day.roll)
  heads = if terms.kind == :usage and head_counts(day.roll).sum() > 0 {
    head_counts(day.roll)
  } else {
    one_per_tenant(day.roll)
  }

  portions_follow_the_total(unit, other_unit, heads, payer)
}

proof fn portions_follow_the_total(total: Int, other: Int, heads: [Size], payer: Int) {
  require heads.sum() == 0 or (total % heads.sum() == 0 and other % heads.sum() == 0)
  claim portion(total, heads, payer) * other == portion(other, heads, payer) * total
}
