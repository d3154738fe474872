// The house rules: who is charged for one day of a bill.
import big { Nat }
import ./exact { add_each, multiplied, nat, values }
import ./house { BillKind, EmptyRoomRule, Room, Spread, total_size }
import ./presence { Presence }
import ./promises/due {
  can_be_shared, crowd_in, due, due_for_room, head_counts, one_per_holder, one_per_tenant, portion,
  divides_exactly, groups_can_share, multiple_can_be_shared,
}

// How a bill's days are charged. They're counted in exact parts, so that cents are only rounded
// once. A day is `unit` parts, times its weight. For usage, that goes by the spread, and by the
// rate of the day's period.
pub data Terms {
  kind: BillKind,
  rule: EmptyRoomRule,
  unit: Nat,
  spread: Spread = :by_day,
  rates: List<Nat> = [],
}

// A standing part is divided over the same days as the rest of its bill.
pub fn Terms.standing(self) -> Terms { Terms { ..self, kind: :standing } }

// A number that any group of up to this many can share with nothing left over. If parts were
// rounded, however finely, that would decide who gets a tied cent.
pub fn unit_for(crowd: Size) -> Nat {
  claim can_be_shared(result.value(), crowd)

  var unit = nat(1)
  for count in 1..crowd + 1 { unit = unit.mul(nat(count)) }

  unit
}

// Returns the parts of the day that each housemate is charged, and then the landlord.
pub fn charge_day(terms: Terms, rooms: [Room], roll: [Presence]) -> List<Nat> {
  proved require divides_exactly(terms.unit.value(), rooms, roll)

  // No day is dropped, in whole or in part, however empty the house is.
  claim result.size == roll.size + 1 and values(result).sum() == terms.unit.value()
  claim every payer, parts in result { parts.value() == due(terms, rooms, roll, payer) }
  claim every i, it in roll { it.is_tenant or result[i].value() == 0 }

  proof groups_can_share(terms.unit.value(), roll)
  match terms.kind {
    :rent => {
      // With no room to divide it among, the day is the landlord's.
      division = terms.unit.div_rem(nat(total_size(rooms)))
        else return List.filled(roll.size, Nat.zero()) + [terms.unit]
      charge_rent(terms.rule, division.quotient, rooms, roll)
    }
    :standing => divide(terms.unit, tenants(roll))
    :usage => divide(terms.unit, usage_weights(roll))
  }
}

// Each room's rent is `rate` parts for each point of its size.
fn charge_rent(rule: EmptyRoomRule, rate: Nat, rooms: [Room], roll: [Presence]) -> List<Nat> {
  proved require can_be_shared(rate.value(), crowd_in(roll))
  claim result.size == roll.size + 1
  claim values(result).sum() == rate.value() * rooms.sum(room => room.size)
  claim every payer, parts in result {
    parts.value() == rooms.sum(room => due_for_room(rule, rate.value(), room, roll, payer))
  }

  claim every i, it in roll { it.is_tenant or result[i].value() == 0 }

  var totals = List.filled(roll.size + 1, Nat.zero())
  for done, room in rooms {
    invariant totals.size == roll.size + 1
    invariant values(totals).sum() == rate.value() * rooms[..done].sum(it => it.size)
    invariant every payer, parts in totals {
      parts.value() == rooms[..done].sum(it => due_for_room(rule, rate.value(), it, roll, payer))
    }

    invariant every i, it in roll { it.is_tenant or totals[i].value() == 0 }

    add_each(edit totals, charge_room(rule, rate, room, roll))
  }

  totals
}

// Those who hold a room pay for it equally. An empty one goes by the house's rule.
fn charge_room(rule: EmptyRoomRule, rate: Nat, room: Room, roll: [Presence]) -> List<Nat> {
  proved require can_be_shared(rate.value(), crowd_in(roll))
  claim result.size == roll.size + 1 and values(result).sum() == rate.value() * room.size
  claim every payer, parts in result {
    parts.value() == due_for_room(rule, rate.value(), room, roll, payer)
  }

  claim every i, it in roll { it.is_tenant or result[i].value() == 0 }

  rent = rate.mul(nat(room.size))
  holders = roll.map(it => one_if(it.rooms.has(room.id)))
  proof multiple_can_be_shared(rate.value(), crowd_in(roll), room.size)
  proof groups_can_share(rent.value(), roll)
  prove holders == one_per_holder(room, roll)
  prove holders.sum() <= crowd_in(roll)
  divide(rent, if holders.sum() == 0 and rule == :tenants_pay { tenants(roll) } else { holders })
}

// The fridge runs even when nobody sleeps here, so the tenants share such a night equally.
fn usage_weights(roll: [Presence]) -> List<Size> {
  sleepers = roll.map(it => it.sleepers())
  if sleepers.sum() > 0 { sleepers } else { tenants(roll) }
}

fn tenants(roll: [Presence]) -> List<Size> { roll.map(it => one_if(it.is_tenant)) }

fn divide(parts: Nat, weights: [Size]) -> List<Nat> {
  proved require weights.sum() == 0 or parts.value() % weights.sum() == 0
  claim result.size == weights.size + 1 and values(result).sum() == parts.value()
  claim every payer, share in result { share.value() == portion(parts.value(), weights, payer) }

  if parts.div_rem(nat(weights.sum())) is some(division) {
    counts = weights.map(weight => nat(weight))
    prove values(counts).sum() == weights.sum()
    prove weights.sum() * division.quotient.value() == parts.value()
    multiplied(counts, division.quotient) + [Nat.zero()]
  } else {
    List.filled(weights.size, Nat.zero()) + [parts]
  }
}

fn one_if(condition: Bool) -> Size {
  if condition { 1 } else { 0 }
}
