// Dollars, and the money that arrives abroad. A Money's number is private to this file, so the only
// way to put it in a sum of dollars is to convert it, at a rate for its own currency.

pub type Usd = Decimal(2)

// The bank sends whole dollars, within these limits.
pub const min_amount = 20
pub const max_amount = 5000
pub type Amount = Int where min_amount <= it <= max_amount, "Enter whole dollars from 20 to 5,000."

pub table Currency | code: Str | has_cents: Bool {
  mxn              | "MXN"     | true
  gtq              | "GTQ"     | true
  usd              | "USD"     | true
  php              | "PHP"     | true
  inr              | "INR"     | true
  vnd              | "VND"     | false
  ngn              | "NGN"     | true
  kes              | "KES"     | true
}

// A number of a currency's smallest units, such as centavos. No currency comes near the limit,
// which keeps the arithmetic from overflowing.
pub type UnitsPerDollar = Int where 1 <= it <= 1_000_000_000

// What one dollar buys.
pub data Rate { currency: Currency, units: UnitsPerDollar }

pub type Money { pub readonly currency: Currency, units: Size }

// This is exact, since a rate is a whole number of units and an amount is whole dollars.
pub fn Rate.convert(self, amount: Amount) -> Money {
  claim result.currency == @currency and result.units == amount * @units

  Money { currency: @currency, units: amount * @units }
}

// Rounds to the nearest cent, and half a cent up. It's the only rounding in any cost.
pub fn Money.to_usd(self, rate: Rate) -> Usd {
  proved require rate.currency == @currency
  claim -rate.units < 2 * (result.units * rate.units - 100 * @units) <= rate.units

  Usd.units((200 * @units + rate.units) / (2 * rate.units))
}

// Adds up the sums that are in this currency, and leaves the others out.
pub fn total_in(currency: Currency, sums: [Money]) -> Money {
  claim result.currency == currency
  claim result.units == sums.sum(sum => if sum.currency == currency { sum.units } else { 0 })

  var total = Money { currency, units: 0 }
  for sum in sums {
    if sum.currency == currency { total.units += sum.units }
  }

  total
}

// One total for each currency that the sums are in.
pub fn totals_by_currency(sums: [Money]) -> List<Money> {
  claim every sum in sums {
    any total in result { total.currency == sum.currency }
  }

  claim every total in result {
    any sum in sums { sum.currency == total.currency }
  }

  claim every later in 0..result.size {
    every earlier in 0..later { result[earlier].currency != result[later].currency }
  }

  // Each total has all of its own currency's money, and none of another's.
  claim every total in result {
    total.units == sums.filter(sum => sum.currency == total.currency).sum(sum => sum.units)
  }

  present = Currency.all.filter(currency => sums.any(sum => sum.currency == currency))
  present.map(currency => total_in(currency, sums))
}

pub fn Money.label(self) -> Text { write(@units, @currency) }

pub fn Rate.label(self) -> Text { write(@units, @currency) }

fn write(units: Size, currency: Currency) -> Text {
  if not currency.has_cents { return "{units.with_commas()} {currency.code}" }
  "{(units / 100).with_commas()}.{(units % 100).zero_pad(2)} {currency.code}"
}
