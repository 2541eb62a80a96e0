import ./fixtures { april_1, march_31, mexico, small_market }

test "posting a day again replaces its prices, and no others" {
  var prices = small_market()
  prices.post(Board(:mexico, march_31, 1900))
  expect prices.board(:mexico, march_31) == Board(:mexico, march_31, 1900)
  expect prices.board(:mexico, april_1) == mexico(april_1)
  expect prices.board(:kenya, march_31)?.midmarket.units == 13_000
  expect prices.board(:kenya, april_1) is none
}
