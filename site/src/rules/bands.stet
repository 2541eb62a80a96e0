// Amounts are counted and selected in bands, which are about equally wide on a log scale.
import ./money { Amount, max_amount }

pub const band_count = 24
pub type Band = Int where 0 <= it < band_count

const starts: [Amount; band_count] = [
  20, 25, 30, 40, 50, 60, 80, 100, 125, 150, 200, 250,
  300, 400, 500, 600, 800, 1000, 1250, 1500, 2000, 2500, 3000, 4000,
]

// A run of bands, including both ends.
pub data Span { first: Band, last: Band } where first <= last

pub const all_amounts = Span { first: 0, last: band_count - 1 }

pub fn Span.between(one: Band, other: Band) -> Span {
  claim (result.first, result.last) == (one, other) or (result.first, result.last) == (other, one)

  Span { first: min(one, other), last: max(one, other) }
}

pub fn Span.low(self) -> Amount { starts[@first] }

pub fn Span.high(self) -> Amount {
  if @last == band_count - 1 { max_amount } else { starts[@last + 1] - 1 }
}

pub fn Span.has(self, amount: Amount) -> Bool { @low() <= amount <= @high() }

pub fn band_of(amount: Amount) -> Band {
  // Selecting the bar that counts a transfer selects that transfer.
  claim Span.between(result, result).has(amount)

  starts.find_last_where(start => start <= amount)
    else panic("the first band starts at the least amount")
}

// The brush selects just the transfers that the bars under it count, so the bands have no gap or
// overlap.
pub proof fn brush_matches_bars(span: Span, amount: Amount) {
  claim span.has(amount) == (span.first <= band_of(amount) <= span.last)
}
