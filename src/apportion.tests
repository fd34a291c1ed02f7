fn nats(weights: [Int]) -> List<Nat> { weights.map(weight => nat(weight)) }

test "the cents that are left go to those that lost the most, and then to the earlier" {
  expect split(1, nats([1, 1, 1])) == [0.34, 0.33, 0.33]
  expect split(1, nats([1, 2])) == [0.33, 0.67]
  expect split(0.02, nats([1, 1, 1, 1])) == [0.01, 0.01, 0, 0]
  expect split(0.01, nats([0, 1, 1])) == [0, 0.01, 0]
  expect split(0, nats([1, 2])) == [0, 0]
  expect split(0, []) == []
}

test "the least difference between two huge weights decides a cent" {
  huge = nat(1).shl(300)
  expect split(0.03, [huge, huge.add(nat(1))]) == [0.01, 0.02]
}

test "the largest amount can be split" {
  most = Usd.units(Int.max_value())
  expect split(most, nats([Int.max_value()])) == [most]
  expect split(most, nats([1, 1])).map(share => share.units) == [1 << 62, (1 << 62) - 1]
}

test "a split matches Decimal's, at any scale" (amount: Price, drawn: List<u8>, bits: u8) {
  weights = drawn.map(weight => Int(weight)) + [1]
  expected = Usd(amount).split_by_weights(weights) else panic("the last weight is positive")
  shares = split(amount, nats(weights).map(weight => weight.shl(bits)))
  expect shares.map(share => share.units) == expected.map(share => share.units)
}
