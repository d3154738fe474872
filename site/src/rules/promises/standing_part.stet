// A standing part is a standing bill, in all but how it's entered.
import ../apportion { is_apportioned, same_parts_round_alike }
import ../daily { Terms }
import ../house { Bill, House }
import ../presence { has_stay }
import ../split { a_share_is_its_parts, can_split, split, terms_for }
import ../stretches { Stretch, days_of, periods_are_the_same }
import ./due {
  can_be_shared, crowd_in, due, due_in, due_over, dues, dues_follow_the_unit, one_per_tenant,
}

part proofs/standing_part

// Everyone is charged exactly what they would be if the two parts were entered as two bills.
pub proof fn a_standing_part_is_a_bill_of_its_own(
  house: House,
  bill: Bill,
  standing: Bill,
  usage: Bill,
) {
  require standing.kind == :standing and standing.span == bill.span
  require bill.standing_part == standing.amount
  require usage.kind == :usage and usage.span == bill.span and usage.standing_part is none
  require usage.spread == bill.spread and identical(usage.meter, bill.meter)
  require standing.left_out == bill.left_out and usage.left_out == bill.left_out
  require usage.amount.units == bill.amount.units - standing.amount.units
  require can_split(house, bill) and can_split(house, standing) and can_split(house, usage)
  claim split(house, bill).standing is some(charge)
    and charge.cents() == split(house, standing).cents()
  claim split(house, bill).main.cents() == split(house, usage).cents()
  claim every payer, cents in split(house, bill).cents() {
    cents == split(house, standing).cents()[payer] + split(house, usage).cents()[payer]
  }

  standing_is_as_its_own_bill(house, bill, standing)
  usage_is_as_its_own_bill(house, bill, usage)
  prove every payer in 0..=house.people.size {
    split(house, bill).cents()[payer]
      == split(house, standing).cents()[payer] + split(house, usage).cents()[payer]
  } by {
    a_share_is_its_parts(house, bill, payer)
  }
}
