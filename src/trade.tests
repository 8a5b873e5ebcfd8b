fn is_trade_with(purchases: Size, cents: i128, limit: Money?) -> Bool {
  is_trade(History { purchases, first: -719_528, latest: 2_932_896, cents }, limit)
}

test "an average of exactly the limit isn't more, but the smallest part of a cent is" {
  expect not is_trade_with(3, 60_000, 200) and is_trade_with(3, 60_001, 200)
  expect not is_trade_with(1, 0, 0) and is_trade_with(1000, 1, 0)
  expect not is_trade_with(1, 1_000_000, none)

  most = input.SignedMoney.units(Int.max_value())
  cents = i128(most.units) * 3_000_000
  expect not is_trade_with(3_000_000, cents, most) and is_trade_with(3_000_000, cents + 1, most)
}
