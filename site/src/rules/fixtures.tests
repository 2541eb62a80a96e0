// A market that's small enough to work out by hand.
import time { Date }
import ./audit { Receipt, Transfer }
import ./cost { Method }
import ./market { Board, Destination, Market }
import ./money { Amount }
import ./trial { Field, Trial }

pub const march_31 = Date { year: 2026, month: 3, day: 31 }
pub const april_1 = Date { year: 2026, month: 4, day: 1 }

// A deposit costs $8 + 1%, cash costs $3 + 2%, and a wallet costs $1 + 3%.
pub fn mexico(day: Date, has_wallet: Bool = true) -> Board {
  var board = Board(:mexico, day, 2000)
  board.add(:bank, 8, 1980)
  board.add(:cash, 3, 1960)
  if has_wallet { board.add(:wallet, 1, 1940) }
  board
}

// Mexico's wallet opens on April 1. Kenya has only a wallet, on March 31, which costs $0.50.
pub fn small_market() -> Market {
  var kenya = Board(:kenya, march_31, 13_000)
  kenya.add(:wallet, 0.50, 13_000)

  var prices = Market()
  prices.post(kenya)
  prices.post(mexico(march_31, has_wallet: false))
  prices.post(mexico(april_1))
  prices
}

pub fn sent(
  amount: Amount,
  method: Method,
  day: Date = april_1,
  destination: Destination = :mexico,
  customer_id: Int = 0,
) -> Receipt {
  transfer = Transfer { id: 0, customer_id, day, destination, method, amount }
  audit.audit(transfer, small_market()) else panic("that method wasn't on offer")
}

pub fn trial_of(entries: [(Field, Str)]) -> Trial {
  var trial = Trial()
  for (field, typed) in entries { trial.enter(field, typed) }

  trial
}
