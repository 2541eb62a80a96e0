// What one transfer costs: the fee that's shown, and the markup that's hidden in the rate.
import ./money { Amount, Rate, Usd }

pub type Fee = Usd where 0 <= it <= 1000

pub table Method | label: Str      | noun: Str {
  bank           | "Bank deposit"  | "bank deposit"
  cash           | "Cash pickup"   | "cash pickup"
  wallet         | "Mobile wallet" | "mobile wallet"
}

// The price of one payout method.
pub data Offer { method: Method, fee: Fee, rate: Rate }

pub type Cost { pub readonly fee: Usd, pub readonly markup: Usd, pub readonly total: Usd }
  // This holds for every Cost on the page, whether it's one transfer's or a sum of thousands.
  claim @fee + @markup == @total

pub const nothing = Cost { fee: 0, markup: 0, total: 0 }

pub fn Cost.plus(self, other: Cost) -> Cost {
  Cost { fee: @fee + other.fee, markup: @markup + other.markup, total: @total + other.total }
}

// How much of a cost is counted. The curves can leave the markup out, to compare fees alone.
pub table Counting | noun: Str {
  fee_and_markup   | "fee and markup"
  fee_alone        | "fee"
}

pub fn Cost.counted(self, counting: Counting) -> Cost {
  match counting {
    :fee_and_markup => self
    :fee_alone => Cost { fee: @fee, markup: 0, total: @fee }
  }
}

// The total is what the sender hands over, less what arrives, valued at the midmarket rate.
pub fn Offer.cost(self, amount: Amount, midmarket: Rate) -> Cost {
  proved require @rate.currency == midmarket.currency
  claim result.fee == @fee

  // The markup is within half a cent of amount × (midmarket − offered) ÷ midmarket.
  spec shortfall = 100 * amount * (midmarket.units - @rate.units)
  claim -midmarket.units
    <= 2 * (result.markup.units * midmarket.units - shortfall)
    < midmarket.units

  // A fair rate is never blamed for a markup, and a poor one never counts as a discount.
  claim if @rate == midmarket { result.markup == 0 }
  claim if @rate.units <= midmarket.units { 0 <= result.markup <= Usd(amount) }

  arrived = @rate.convert(amount).to_usd(midmarket)
  paid = Usd(amount) + @fee
  Cost { fee: @fee, markup: Usd(amount) - arrived, total: paid - arrived }
}
