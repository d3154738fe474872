part of accounts

proof fn untouched_is_up_to_date(
  kept: Split,
  before: House,
  after: House,
  id: Id,
  span: Span,
  bill: Bill,
) {
  require is_span_set(before, after, id, span)
    and can_split(before, bill)
    and kept == split(before, bill)
  require every it in before.stays {
    it.id != id or bill.span.overlap(it.span) == bill.span.overlap(span)
  }

  claim is_up_to_date(kept, after, bill)

  if can_split(after, bill) { untouched_split_is_the_same(before, after, id, span, bill) }
}

proof fn untouched_split_is_the_same(before: House, after: House, id: Id, span: Span, bill: Bill) {
  require is_span_set(before, after, id, span)
  require every it in before.stays {
    it.id != id or bill.span.overlap(it.span) == bill.span.overlap(span)
  }

  require can_split(before, bill) and can_split(after, bill)
  claim split(after, bill) == split(before, bill)

  days = days_of(before, bill)
  new_days = days_of(after, bill)
  periods_are_the_same(before, bill, after, bill)
  prove every i in 0..days.size { identical(days[i], new_days[i]) } by {
    untouched_roll_is_the_same(
      before,
      after,
      id,
      span,
      bill.kind,
      bill.left_out,
      days[i].span.first,
    )
  }

  prove identical(days, new_days)
}

proof fn untouched_roll_is_the_same(
  before: House,
  after: House,
  id: Id,
  span: Span,
  kind: BillKind,
  left_out: [Id],
  day: Day,
) {
  require is_span_set(before, after, id, span)
  require every it in before.stays { it.id != id or it.span.has(day) == span.has(day) }
  require roll_call(before, kind, day, left_out: left_out) returns _
    and roll_call(after, kind, day, left_out: left_out) returns _
  claim identical(
    roll_call(before, kind, day, left_out: left_out),
    roll_call(after, kind, day, left_out: left_out),
  )

  same_are_there(before.stays, after.stays, :tenancy, day)
  same_are_there(before.stays, after.stays, :guest, day)
  prove every i, person in before.people {
    identical(
      roll_call(before, kind, day, left_out: left_out)[i],
      roll_call(after, kind, day, left_out: left_out)[i],
    )
  } by {
    prove has_stay(before, :tenancy, person.id, day) == has_stay(after, :tenancy, person.id, day)
    prove has_stay(before, :trip, person.id, day) == has_stay(after, :trip, person.id, day)
    alike_tell_the_same(stays_on(before, :tenancy, day), stays_on(after, :tenancy, day), person.id)
    alike_tell_the_same(stays_on(before, :guest, day), stays_on(after, :guest, day), person.id)
  }
}

// The same people in the same rooms, though perhaps for other dates.
spec fn are_alike(a: [Stay], b: [Stay]) -> Bool {
  a.size == b.size
    and every i in 0..a.size { a[i].person == b[i].person and a[i].room == b[i].room }
}

proof fn same_are_there(a: [Stay], b: [Stay], kind: StayKind, day: Day) {
  require are_alike(a, b)
  require every i in 0..a.size {
    a[i].kind == b[i].kind and a[i].span.has(day) == b[i].span.has(day)
  }

  claim are_alike(
    a.filter(it => it.kind == kind and it.span.has(day)),
    b.filter(it => it.kind == kind and it.span.has(day)),
  )

  if not a.is_empty() { same_are_there(a[..a.size - 1], b[..b.size - 1], kind, day) }
}

spec fn tell_the_same(a: [Stay], b: [Stay], person: Id) -> Bool {
  a.any(it => it.person == person) == b.any(it => it.person == person)
    and a.count(it => it.person == person) == b.count(it => it.person == person)
    and rooms_in(a, person) == rooms_in(b, person)
}

proof fn alike_tell_the_same(a: [Stay], b: [Stay], person: Id) {
  require are_alike(a, b)
  claim tell_the_same(a, b, person)

  if not a.is_empty() {
    alike_tell_the_same(a[..a.size - 1], b[..b.size - 1], person)
  }
}
