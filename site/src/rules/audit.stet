// Prices a transfer, and compares it with the other methods that its sender could have chosen.
import time { Date }
import ./cost { Cost, Method, Offer }
import ./market { Destination, Market }
import ./money { Amount, Money, Rate, Usd }

pub data Transfer {
  id: Int,
  customer_id: Int,
  day: Date,
  destination: Destination,
  method: Method,
  amount: Amount,
}

pub type Receipt {
  pub readonly transfer: Transfer,
  pub readonly rate: Rate,
  pub readonly midmarket: Rate,
  pub readonly cost: Cost,
  // The method that would have cost least, if that's less than the sender paid.
  pub readonly cheaper: Method?,
  pub readonly lost: Usd,
}
  claim @rate.currency == @transfer.destination.currency and @midmarket.currency == @rate.currency
  claim @cost.markup == Usd(@transfer.amount) - @rate.convert(@transfer.amount).to_usd(@midmarket)
  // Nobody is said to have lost money, unless another method is named that would have saved it.
  claim @lost >= 0 and (@lost > 0) == (@cheaper is not none)
  claim @cheaper != some(@transfer.method)

// Returns none for a transfer that couldn't have been sent, since its method wasn't on offer.
pub fn audit(transfer: Transfer, prices: Market) -> Receipt? {
  spec posted = prices.board(transfer.destination, transfer.day)
  claim (result is not none)
    == (posted is some(board) and board.offers.any(offer => offer.method == transfer.method))
  claim if result is some(receipt) and posted is some(board) {
    receipt.transfer == transfer
      and is_priced_by(receipt, board)
      and is_fairly_compared(receipt, board)
  }

  audit_on(try prices.board(transfer.destination, transfer.day), transfer)
}

// The same, at these prices for the transfer's destination and day, which needn't be the real ones.
pub fn audit_on(board: market.Board, transfer: Transfer) -> Receipt? {
  proved require board.destination == transfer.destination and board.day == transfer.day
  claim (result is not none) == board.offers.any(offer => offer.method == transfer.method)
  claim if result is some(receipt) {
    receipt.transfer == transfer
      and is_priced_by(receipt, board)
      and is_fairly_compared(receipt, board)
  }

  chosen = try board.offer(transfer.method)
  best = try board.offers.min_by(offer => total_on(board, offer, transfer.amount))
  paid = chosen.cost(transfer.amount, board.midmarket)
  lost = paid.total - total_on(board, best, transfer.amount)
  cheaper = if lost > 0 { some(best.method) } else { none }
  Receipt { transfer, rate: chosen.rate, midmarket: board.midmarket, cost: paid, cheaper, lost }
}

fn total_on(board: market.Board, offer: Offer, amount: Amount) -> Usd {
  proved require offer.rate.currency == board.midmarket.currency

  offer.cost(amount, board.midmarket).total
}

// The receipt has the rate and the cost of the method that the sender chose.
pub spec fn is_priced_by(receipt: Receipt, board: market.Board) -> Bool {
  receipt.midmarket == board.midmarket and any offer in board.offers {
    offer.method == receipt.transfer.method
      and offer.rate == receipt.rate
      and offer.cost(receipt.transfer.amount, board.midmarket) == receipt.cost
  }
}

// The alternative was on the board, it would have saved just what was lost, and nothing on the
// board would have saved more.
pub spec fn is_fairly_compared(receipt: Receipt, board: market.Board) -> Bool {
  amount = receipt.transfer.amount
  least = receipt.cost.total - receipt.lost
  was_available = receipt.cheaper is none or any offer in board.offers {
    receipt.cheaper == some(offer.method) and offer.cost(amount, board.midmarket).total == least
  }

  was_available
    and every offer in board.offers { offer.cost(amount, board.midmarket).total >= least }
}

// A receipt never disagrees with the quote for the same method, amount, destination and day.
pub proof fn receipt_matches_quote(transfer: Transfer, prices: Market) {
  claim if audit(transfer, prices) is some(receipt)
      and prices.board(transfer.destination, transfer.day) is some(board) {
    board.quote(transfer.method, transfer.amount) is some(quote)
      and quote.cost == receipt.cost
      and quote.received == receipt.received()
      and (quote.extra else 0) == receipt.lost
  }
}

pub fn Receipt.received(self) -> Money { @rate.convert(@transfer.amount) }

// What was received, in dollars at the midmarket rate of the day that it was sent.
pub fn Receipt.arrived(self) -> Usd { @received().to_usd(@midmarket) }
