fn pesos(units: money.UnitsPerDollar) -> Rate { Rate { currency: :mxn, units } }

test "the markup is what the offered rate keeps back" {
  // $200 buys 3,500 pesos, which are worth $194.44 at 18.00.
  offer = Offer { method: :cash, fee: 4.99, rate: pesos(1750) }
  expect offer.cost(200, pesos(1800)) == Cost { fee: 4.99, markup: 5.56, total: 10.55 }
}

test "at the midmarket rate, the fee is the whole cost" {
  offer = Offer { method: :bank, fee: 8, rate: pesos(1800) }
  expect offer.cost(5000, pesos(1800)) == Cost { fee: 8, markup: 0, total: 8 }
}

test "a rate that beats the midmarket has a negative markup" {
  offer = Offer { method: :wallet, fee: 0.50, rate: pesos(1818) }
  expect offer.cost(100, pesos(1800)) == Cost { fee: 0.50, markup: -1, total: -0.50 }
}
