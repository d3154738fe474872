part of changes

proof fn dates_keep_it_sound(before: House, after: House, id: Id, span: Span) {
  require is_span_set(before, after, id, span)
  claim if before.is_sound() { after.is_sound() }

  prove identical(after.stays.map(it => it.id), before.stays.map(it => it.id))
  prove identical(after.bills.map(it => it.id), before.bills.map(it => it.id))
  prove identical(after.stays.filter_map(it => it.room), before.stays.filter_map(it => it.room))
  prove identical(
    after.bills.filter_map(it => it.paid_by),
    before.bills.filter_map(it => it.paid_by),
  )
  prove every i, it in after.bills { identical(it.left_out, before.bills[i].left_out) }
}
