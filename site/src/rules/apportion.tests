type Money = Decimal(2)

expect apportion(100, [1, 1, 1]) == [34, 33, 33]
expect apportion(100, [1, 2]) == [33, 67]
expect apportion(2, [0, 5, 5, 5]) == [0, 1, 1, 0]
expect apportion(0, [3, 4]) == [0, 0]

expect apportion(999_999_999, [2_000_000_000_000_000, 1_000_000_000_000_000])
  == [666_666_666, 333_333_333]

test "it agrees with the standard library's largest remainder method" (
  total: u32,
  drawn: List<u16>,
) {
  expected = Money.units(total).split_by_weights(drawn.map(weight => Int(weight))) else return
  shares = apportion(total, drawn.map(weight => Size(weight)))
  expect shares.map(share => Int(share)) == expected.map(share => share.units)
}
