part of leaving_out

proof fn roll_is_as_without_them(house: House, without: House, bill: Bill, day: Day) {
  require identical(without.people, house.people) and bill.kind != :rent
  require identical(without.stays, house.stays.filter(it => not bill.left_out.has(it.person)))
  require roll_call(house, bill.kind, day, left_out: bill.left_out) returns _
  require roll_call(without, bill.kind, day) returns _

  spec roll = roll_call(house, bill.kind, day, left_out: bill.left_out)
  claim identical(roll, roll_call(without, bill.kind, day))
}
