const pesos = Rate { currency: :mxn, units: 1805 }
const dong = Rate { currency: :vnd, units: 25_400 }

test "money is written in its own currency's units" {
  expect pesos.label() == "18.05 MXN"
  expect pesos.convert(201).label() == "3,628.05 MXN"
  expect dong.convert(200).label() == "5,080,000 VND"
}

test "converting back to dollars rounds to the nearest cent" {
  midmarket = Rate { currency: :mxn, units: 2000 }
  expect pesos.convert(21).to_usd(midmarket) == 18.95  // It's 18.9525.
  expect pesos.convert(22).to_usd(midmarket) == 19.86  // It's 19.855.
  expect pesos.convert(23).to_usd(midmarket) == 20.76  // It's 20.7575.
}

test "a round trip at one rate loses nothing" (rate: Rate, amount: Amount) {
  expect rate.convert(amount).to_usd(rate) == Usd(amount)
}

test "different currencies get separate totals" {
  sums = [dong.convert(20), pesos.convert(100), dong.convert(30)]
  expect totals_by_currency(sums).map(total => total.label()) == ["1,805.00 MXN", "1,270,000 VND"]
  expect totals_by_currency([]).is_empty()
}

test "every currency is totaled once, in whatever order its sums come" {
  rates = Currency.all.map(currency => Rate { currency, units: 100 + Int(currency) })
  sums = rates.reversed().map(rate => rate.convert(20)) + rates.map(rate => rate.convert(30))
  expect totals_by_currency(sums) == rates.map(rate => rate.convert(50))
}
