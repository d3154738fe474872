part of apportion

// If weight moves from one share to the others, that share doesn't grow, however it's rounded.
pub proof fn less_weight_is_no_more(
  total: Size,
  weights: [Int],
  shares: [Size],
  new_weights: [Int],
  new_shares: [Size],
  at: Size,
) {
  require at < weights.size
  require weights.size == shares.size == new_weights.size == new_shares.size
  require weights.sum() == new_weights.sum() and weights.sum() > 0
  require shares.sum() == total and is_even_handed(shares, total, weights)
  require new_shares.sum() == total and is_even_handed(new_shares, total, new_weights)
  require has_moved_from(at, weights, new_weights)
  claim new_shares[at] <= shares[at]

  prove if new_shares[at] > shares[at] {
    every i in 0..shares.size { new_shares[i] >= shares[i] }
  }
}

// The number at `at` is no larger than it was, and none of the others is smaller.
pub spec fn has_moved_from(at: Int, before: [Int], after: [Int]) -> Bool {
  every i in 0..before.size {
    if i == at { after[i] <= before[i] } else { after[i] >= before[i] }
  }
}

// The same holds if the weights have another sum, so long as nobody else's part of it falls. A
// weight times `scale` compares with a new weight times `new_scale`.
pub proof fn smaller_part_is_no_more(
  total: Size,
  weights: [Int],
  shares: [Size],
  scale: Int,
  new_weights: [Int],
  new_shares: [Size],
  new_scale: Int,
  at: Size,
) {
  require at < weights.size == new_weights.size and scale > 0 and new_scale > 0
  require is_apportioned(shares, total, weights) and is_apportioned(new_shares, total, new_weights)
  require weights.sum() * scale == new_weights.sum() * new_scale
  require every i in 0..weights.size { i == at or weights[i] * scale <= new_weights[i] * new_scale }
  claim new_shares[at] <= shares[at]

  (before, after) = (scaled(weights, scale), scaled(new_weights, new_scale))

  // Scaled to the same sum, the old weights still round to the same shares.
  scale_changes_nothing(total, weights, shares, scale)

  // And likewise the new ones.
  scale_changes_nothing(total, new_weights, new_shares, new_scale)
  others_gains_are_a_loss(at, before, after)
  less_weight_is_no_more(total, before, shares, after, new_shares, at)
}

// Only the ratios between the weights matter.
pub proof fn same_parts_round_alike(
  total: Size,
  weights: [Int],
  shares: [Size],
  scale: Int,
  new_weights: [Int],
  new_shares: [Size],
  new_scale: Int,
) {
  require weights.size == new_weights.size <= Size.max_items() and scale > 0 and new_scale > 0
  require is_apportioned(shares, total, weights) and is_apportioned(new_shares, total, new_weights)
  require every i in 0..weights.size { weights[i] * scale == new_weights[i] * new_scale }
  claim new_shares == shares

  prove scaled(weights, scale) == scaled(new_weights, new_scale)
  prove every i in 0..shares.size { new_shares[i] == shares[i] } by {
    smaller_part_is_no_more(total, weights, shares, scale, new_weights, new_shares, new_scale, i)
    smaller_part_is_no_more(total, new_weights, new_shares, new_scale, weights, shares, scale, i)
  }
}

pub spec fn scaled(weights: [Int], scale: Int) -> [Int] {
  claim result.sum() == weights.sum() * scale

  weights.map(it => it * scale)
}

proof fn scale_changes_nothing(total: Size, weights: [Int], shares: [Size], scale: Int) {
  require is_apportioned(shares, total, weights) and scale > 0 and weights.size > 0
  claim is_even_handed(shares, total, scaled(weights, scale)) and scaled(weights, scale).sum() > 0

  prove every i in 0..weights.size {
    shortfall(shares, total, scaled(weights, scale), i)
      == shortfall(shares, total, weights, i) * scale
  }
}

// If the sum is the same, one number loses all that the others gain.
pub proof fn others_gains_are_a_loss(at: Size, before: [Int], after: [Int]) {
  require at < before.size == after.size and before.sum() == after.sum()
  require every i in 0..before.size { i == at or before[i] <= after[i] }
  claim after[at] <= before[at]
  claim every i in 0..before.size { i == at or before[i] == after[i] or after[at] < before[at] }
}
