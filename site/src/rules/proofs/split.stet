part of split

spec fn can_charge(terms: Terms, stretches: [Stretch], payer_count: Int) -> Bool {
  every it in stretches {
    it.roll.size + 1 == payer_count and divides_exactly(terms.unit.value(), it.rooms, it.roll)
  }
}

proof fn product_divides_exactly(for_people: Int, for_rooms: Int, day: Stretch) {
  require can_be_shared(for_people, crowd_in(day.roll)) and for_rooms > 0
  require size_of(day.rooms) == 0 or for_rooms % size_of(day.rooms) == 0
  claim divides_exactly(for_people * for_rooms, day.rooms, day.roll)

  if size_of(day.rooms) > 0 {
    factor_carries_over(for_rooms, size_of(day.rooms), for_people)
  }
}

proof fn factor_carries_over(number: Int, factor: Int, times: Int) {
  require number > 0 and factor > 0 and times > 0 and number % factor == 0
  claim (number * times) % factor == 0 and number * times / factor == number / factor * times
  claim number / factor > 0
}

spec fn is_charged(parts: [Nat], terms: Terms, stretch: Stretch) -> Bool {
  parts.size == stretch.roll.size + 1
    and values(parts).sum() == terms.unit.value() * weight_in(terms, stretch)
    and every payer, it in parts { it.value() == due_in(terms, stretch, payer) }
}

spec fn parts_of(payer: Int, parts: [List<Nat>]) -> Int {
  parts.sum(it => if 0 <= payer < it.size { it[payer].value() } else { 0 })
}

proof fn totals_are_dues(totals: [Nat], parts: [List<Nat>], terms: Terms, stretches: [Stretch]) {
  require parts.size == stretches.size
  require every i, it in stretches {
    parts[i].size == totals.size and is_charged(parts[i], terms, it)
  }

  require every payer, total in totals { total.value() == parts_of(payer, parts) }
  claim values(totals) == dues(terms, stretches, totals.size)

  prove every payer in 0..totals.size {
    parts_of(payer, parts) == due_over(terms, stretches, payer)
  }
}

proof fn days_are_whole(parts: [List<Nat>], terms: Terms, stretches: [Stretch]) {
  require parts.size == stretches.size
  require every i, it in stretches { is_charged(parts[i], terms, it) }
  claim parts.sum(more => values(more).sum()) == terms.unit.value() * weight_over(terms, stretches)

  rest = stretches.size - 1
  if rest >= 0 { days_are_whole(parts[..rest], terms, stretches[..rest]) }
}

proof fn joining_keeps_dues(terms: Terms, days: [Stretch], stretches: [Stretch], payer_count: Int) {
  require are_single_days(days) and can_charge(terms, days, payer_count)
  require covers(stretches, days[0].span.first, days[days.size - 1].span.last)
  require every it in stretches { is_made_of(it, days) }
  claim can_charge(terms, stretches, payer_count)
  claim dues(terms, stretches, payer_count) == dues(terms, days, payer_count)
  claim weight_over(terms, stretches) == weight_over(terms, days)

  prove every it in stretches { it.roll == days[it.span.first - days[0].span.first].roll }
  prove every payer in 0..payer_count {
    due_over(terms, stretches, payer) == due_over(terms, days, payer)
  } by {
    joining_keeps_sum(
      days,
      stretches,
      days.size,
      it => due(terms, it.rooms, it.roll, payer) * weight_of_day(terms, it),
      it => due_in(terms, it, payer),
    )
  }

  joining_keeps_sum(
    days,
    stretches,
    days.size,
    it => weight_of_day(terms, it),
    it => weight_in(terms, it),
  )
}

proof fn joining_keeps_periods(stretch: Stretch, days: [Stretch], periods: [Period]) {
  require are_single_days(days) and is_made_of(stretch, days)
  require every it in days { is_in_period(it, periods) }
  claim is_in_period(stretch, periods)

  prove days[stretch.span.first - days[0].span.first].period == stretch.period
  prove days[stretch.span.last - days[0].span.first].period == stretch.period
}

pub proof fn a_share_is_its_parts(house: House, bill: Bill, at: Size) {
  require split(house, bill) returns _
    and days_of(house, bill) returns _
    and at <= house.people.size

  spec divided = split(house, bill)
  claim divided.cents().size == divided.main.cents().size == house.people.size + 1
  claim if divided.standing is some(standing) {
    standing.cents().size == house.people.size + 1
      and divided.cents()[at] == divided.main.cents()[at] + standing.cents()[at]
  } else {
    divided.cents()[at] == divided.main.cents()[at]
  }
}
