type Money = Decimal(2)

fn shares_of(total: Size, weights: [u64]) -> List<Size> {
  apportion(total, weights.map(weight => Nat.from_u64(weight)))
}

expect shares_of(100, [1, 1, 1]) == [34, 33, 33]
expect shares_of(100, [1, 2]) == [33, 67]
expect shares_of(2, [0, 5, 5, 5]) == [0, 1, 1, 0]
expect shares_of(0, [3, 4]) == [0, 0]

expect shares_of(999_999_999, [2_000_000_000_000_000, 1_000_000_000_000_000])
  == [666_666_666, 333_333_333]

test "it agrees with the standard library's largest remainder method" (
  total: u32,
  drawn: List<u16>,
) {
  expected = Money.units(total).split_by_weights(drawn.map(weight => Int(weight))) else return
  shares = shares_of(total, drawn.map(weight => u64(weight)))
  expect shares.map(share => Int(share)) == expected.map(share => share.units)
}
