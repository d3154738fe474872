part of fairness

// The rolls are the same, except that one housemate who was home has gone away.
spec fn has_left(at: Size, roll: [Presence], new_roll: [Presence]) -> Bool {
  at < roll.size == new_roll.size
    and roll[at].is_home()
    and new_roll[at] == Presence { ..roll[at], is_away: true }
    and every i in 0..roll.size { i == at or roll[i] == new_roll[i] }
}

proof fn same_stays_on(a: House, b: House, kind: StayKind, day: Day) {
  require differ_only_in_trips(a, b) and kind != :trip
  claim identical(stays_on(a, kind, day), stays_on(b, kind, day))

  trips_are_skipped(a.stays, kind, day)
  trips_are_skipped(b.stays, kind, day)
}

proof fn trips_are_skipped(stays: [Stay], kind: StayKind, day: Day) {
  require kind != :trip
  claim identical(
    stays.filter(it => it.kind == kind and it.span.has(day)),
    stays.filter(it => it.kind != :trip).filter(it => it.kind == kind and it.span.has(day)),
  )
}

proof fn roll_is_the_same(before: House, after: House, kind: BillKind, day: Day) {
  require differ_only_in_trips(before, after) and kind != :usage
  require roll_call(before, kind, day) returns _ and roll_call(after, kind, day) returns _
  claim identical(roll_call(before, kind, day), roll_call(after, kind, day))

  same_stays_on(before, after, :tenancy, day)
}

proof fn roll_loses_only(at: Size, before: House, after: House, day: Day) {
  require is_away_more(at, before, after)
  require roll_call(before, :usage, day) returns _ and roll_call(after, :usage, day) returns _

  spec roll = roll_call(before, :usage, day)
  spec new_roll = roll_call(after, :usage, day)
  claim roll == new_roll or has_left(at, roll, new_roll)

  same_stays_on(before, after, :tenancy, day)
}

proof fn night_moves_from(at: Size, night: Stretch, new_night: Stretch) {
  require has_left(at, night.roll, new_night.roll)
    and head_counts(night.roll).sum() <= most_sleepers
  require follows_nights(night.parts, night.roll)
    and follows_nights(new_night.parts, new_night.roll)
  claim has_moved_from(at, night.parts, new_night.parts)

  (heads, new_heads) = (head_counts(night.roll), head_counts(new_night.roll))
  one_fewer_in_all(at, heads, new_heads)
  if new_heads.sum() > 0 {
    one_fewer_moves_from(at, heads, night.parts, new_heads, new_night.parts)
  } else {
    // They were home alone, so they were already paying for the whole night.
    prove every i in 0..heads.size { i == at or heads[i] == 0 }
  }
}

spec fn is_one_fewer(at: Size, heads: [Size], new_heads: [Size]) -> Bool {
  at < heads.size == new_heads.size and every i in 0..heads.size {
    new_heads[i] == heads[i] - (if i == at { 1 } else { 0 })
  }
}

proof fn one_fewer_in_all(at: Size, heads: [Size], new_heads: [Size]) {
  require is_one_fewer(at, heads, new_heads)
  claim new_heads.sum() == heads.sum() - 1
}

proof fn one_fewer_moves_from(
  at: Size,
  heads: [Size],
  parts: [Size],
  new_heads: [Size],
  new_parts: [Size],
) {
  require is_one_fewer(at, heads, new_heads) and 1 < heads.sum() <= most_sleepers
  require is_divided(parts, whole_day, heads) and is_divided(new_parts, whole_day, new_heads)
  claim has_moved_from(at, parts, new_parts)

  one_fewer_in_all(at, heads, new_heads)
  leaver_pays_less(parts[at], new_parts[at], heads[at], heads.sum())

  // Everyone else has as many heads as before, out of fewer.
  prove every i in 0..heads.size {
    if i != at and heads[i] > 0 { new_parts[i] >= parts[i] }
  } by {
    others_pay_more(parts[i], new_parts[i], heads[i], heads.sum())
  }
}

proof fn leaver_pays_less(parts: Int, new_parts: Int, heads: Int, all: Int) {
  require 1 <= heads <= all and 1 < all <= most_sleepers
  require is_near(parts, whole_day, heads, all)
    and is_near(new_parts, whole_day, heads - 1, all - 1)
  claim new_parts <= parts
}

proof fn others_pay_more(parts: Int, new_parts: Int, heads: Int, all: Int) {
  require 1 <= heads and 1 < all <= most_sleepers
  require is_near(parts, whole_day, heads, all) and is_near(new_parts, whole_day, heads, all - 1)
  claim new_parts >= parts
}

proof fn parts_add_up(payer: Size, fewer: [Stretch], more: [Stretch]) {
  require fewer.size == more.size
  require every i in 0..more.size {
    (fewer[i].parts.get(payer) else 0) <= (more[i].parts.get(payer) else 0)
  }

  claim parts_of(payer, fewer) <= parts_of(payer, more)
}
