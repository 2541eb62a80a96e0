// A slow, plain version of the page's figures, in whole cents. It takes the sample's transfers and
// posted prices, and shares none of the code that prices, picks, groups or writes them.
import ./rules/audit { Transfer }
import ./rules/cost { Method, Offer }
import ./rules/ledger { Ledger }
import ./rules/market { Board }

pub data Priced { transfer: Transfer, fee: Int, markup: Int, lost: Int, cheaper: Method? }

// The markup is rounded to the nearest cent, and half a cent goes to the customer.
pub fn markup_cents(board: Board, offer: Offer, amount: Int) -> Int {
  midmarket = board.midmarket.units
  shortfall = 100 * amount * (midmarket - offer.rate.units)
  shortfall.floor_div(midmarket)
    + (if 2 * shortfall.floor_mod(midmarket) > midmarket { 1 } else { 0 })
}

pub fn cost_cents(board: Board, offer: Offer, amount: Int) -> Int {
  offer.fee.units + markup_cents(board, offer, amount)
}

fn price(books: Ledger, transfer: Transfer) -> Priced {
  board = books.prices.board(transfer.destination, transfer.day) else panic("there are no prices")
  chosen = board.offers.first_where(it => it.method == transfer.method) else panic("not on offer")
  markup = markup_cents(board, chosen, transfer.amount)
  var priced = Priced { transfer, fee: chosen.fee.units, markup, lost: 0, cheaper: none }
  for offer in board.offers {
    saving = priced.fee + markup - cost_cents(board, offer, transfer.amount)
    if saving > priced.lost { (priced.lost, priced.cheaper) = (saving, some(offer.method)) }
  }

  priced
}

pub fn price_all(books: Ledger) -> List<Priced> {
  books.receipts.map(receipt => price(books, receipt.transfer))
}

pub fn write_cents(cents: Int) -> Text {
  require cents >= 0

  "${(cents / 100).with_commas()}.{cents / 10 % 10}{cents % 10}"
}

// The fees, the markup, their sum and the losses.
pub fn summary_figures(sent: [Priced]) -> List<Text> {
  (fees, markup) = (sent.sum(it => it.fee), sent.sum(it => it.markup))
  [fees, markup, fees + markup, sent.sum(it => it.lost)].map(cents => write_cents(cents))
}

pub fn dollars_sent(sent: [Priced]) -> Int { sent.sum(it => it.transfer.amount) }

pub fn cost_percent(sent: [Priced]) -> F64 {
  F64(sent.sum(it => it.fee + it.markup)) / F64(dollars_sent(sent))
}

// This is long division, and a half goes up.
pub fn write_cost_percent(sent: [Priced]) -> Text {
  hundredths = 100 * sent.sum(it => it.fee + it.markup) / dollars_sent(sent)
  tenths = hundredths / 10 + (if hundredths % 10 >= 5 { 1 } else { 0 })
  "{tenths / 10}.{tenths % 10}%"
}
