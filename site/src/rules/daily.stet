// The house rules: who is charged for one day of a bill.
import ./apportion { apportion }
import ./house { BillKind, EmptyRoomRule, Room }
import ./presence { Presence }

// A day is divided into parts that are far smaller than a cent, so that cents are only rounded once
// for a whole bill. Every number up to 28 divides this one.
pub const whole_day = 80_313_433_200

// Returns the parts of the day that each housemate is charged, and then the landlord.
pub fn charge_day(
  kind: BillKind,
  roll: [Presence],
  rooms: [Room],
  rule: EmptyRoomRule,
) -> List<Size> {
  // No day is dropped, in whole or in part, however empty the house is.
  claim result.size == roll.size + 1 and result.sum() == whole_day
  claim if kind == :rent { only_tenants_pay(result, roll) }
  claim if kind == :standing { is_divided(result, whole_day, one_per_tenant(roll)) }
  claim if kind == :usage { follows_nights(result, roll) }

  match kind {
    :rent => charge_rent(roll, rooms, rule)
    :standing => divide(whole_day, tenants(roll))
    :usage => divide(whole_day, usage_weights(roll))
  }
}

fn charge_rent(roll: [Presence], rooms: [Room], rule: EmptyRoomRule) -> List<Size> {
  claim result.size == roll.size + 1 and result.sum() == whole_day
  claim only_tenants_pay(result, roll)

  if rooms.is_empty() { return divide(whole_day, tenants(roll)) }
  room_parts = apportion(whole_day, rooms.map(room => Size(room.size)))
  var parts = List.filled(roll.size + 1, Size(0))
  for at, room in rooms {
    add_each(edit parts, divide(room_parts[at], room_weights(room, roll, rule)))
  }

  parts
}

// Those who hold a room pay for it equally. An empty one goes by the house's rule.
fn room_weights(room: Room, roll: [Presence], rule: EmptyRoomRule) -> List<Size> {
  is_held = roll.any(it => it.rooms.has(room.id))
  if not is_held and rule == :tenants_pay { return tenants(roll) }
  roll.map(it => one_if(it.rooms.has(room.id)))
}

// The fridge runs even when nobody sleeps here, so the tenants share such a night equally.
fn usage_weights(roll: [Presence]) -> List<Size> {
  sleepers = roll.map(it => it.sleepers())
  if sleepers.sum() > 0 { sleepers } else { tenants(roll) }
}

fn tenants(roll: [Presence]) -> List<Size> { roll.map(it => one_if(it.is_tenant)) }

fn divide(parts: Size, weights: [Size]) -> List<Size> {
  claim is_divided(result, parts, weights)

  apportion(parts, weights + [one_if(weights.sum() == 0)])
}

fn one_if(condition: Bool) -> Size {
  if condition { 1 } else { 0 }
}

pub fn add_each(edit totals: List<Size>, more: [Size]) {
  require totals.size == more.size
  claim totals.size == more.size and totals.sum() == (old totals).sum() + more.sum()
  claim every i in 0..more.size { totals[i] == (old totals)[i] + more[i] }

  for at, number in more { totals[at] += number }
}

// The housemates share the total by their weights. If none has any, it all goes to the landlord.
pub spec fn is_divided(parts: [Size], total: Size, weights: [Size]) -> Bool {
  parts.size == weights.size + 1
    and parts.sum() == total
    and parts[weights.size] == (if weights.sum() == 0 { total } else { 0 })
    and every i, weight in weights {
      if weight == 0 { parts[i] == 0 } else { is_near(parts[i], total, weight, weights.sum()) }
    }
}

// The share is less than one unit from `total * weight / whole`.
pub spec fn is_near(share: Int, total: Int, weight: Int, whole: Int) -> Bool {
  -whole < total * weight - share * whole < whole
}

pub spec fn only_tenants_pay(parts: [Size], roll: [Presence]) -> Bool {
  every i, it in roll { it.is_tenant or not it.rooms.is_empty() or parts[i] == 0 }
}

pub spec fn follows_nights(parts: [Size], roll: [Presence]) -> Bool {
  if head_counts(roll).sum() > 0 {
    is_divided(parts, whole_day, head_counts(roll))
  } else {
    is_divided(parts, whole_day, one_per_tenant(roll))
  }
}

pub spec fn head_counts(roll: [Presence]) -> [Size] { roll.map(it => it.sleepers()) }

pub spec fn one_per_tenant(roll: [Presence]) -> [Size] {
  roll.map(it => Size(if it.is_tenant { 1 } else { 0 }))
}
