// A slow, plain version of the page's figures, in whole cents. It takes the sample's transfers and
// posted prices, and shares none of the code that prices, picks, groups or writes them.
import ./rules/audit { Transfer }
import ./rules/cost { Method, Offer }
import ./rules/ledger { Ledger }
import ./rules/market { Board }
import ./rules/money { Usd }

pub data Priced { transfer: Transfer, fee: Int, markup: Int, lost: Int, cheaper: Method? }

// The markup is rounded to the nearest cent, and half a cent goes to the customer.
pub fn markup_cents(board: Board, offer: Offer, amount: Int) -> Int {
  midmarket = board.midmarket.units
  shortfall = 100 * amount * (midmarket - offer.rate.units)
  shortfall.floor_div(midmarket)
    + (if 2 * shortfall.floor_mod(midmarket) > midmarket { 1 } else { 0 })
}

pub fn cost_cents(board: Board, offer: Offer, amount: Int) -> Int {
  offer.fee.units + markup_cents(board, offer, amount)
}

// A trial's entries in hundredths, by their names in the address.
pub type Entries = Map<Text, Int>

// This follows README.md's rules for the trial, and raises a rate one unit at a time.
pub fn on_trial(board: Board, real: Offer, amount: Int, entries: Entries) -> Offer {
  var offer = real
  if entries.get("{offer.method.name}_fee") is some(fee) { offer.fee = Usd.units(fee) }
  if entries.get("{offer.method.name}_markup") is some(markup) {
    less = if board.destination == :el_salvador { 0 } else { markup }
    offer.rate.units = board.midmarket.units - board.midmarket.units * less / 10_000
  }

  cap = entries.get("cap") else return offer
  limit = amount * cap / 100
  excess = cost_cents(board, offer, amount) - limit
  if excess > 0 { offer.fee = Usd.units(max(offer.fee.units - excess, 0)) }
  while cost_cents(board, offer, amount) > limit { offer.rate.units += 1 }
  offer
}

fn price(books: Ledger, transfer: Transfer, entries: Entries) -> Priced {
  board = books.prices.board(transfer.destination, transfer.day) else panic("there are no prices")
  offers = board.offers.map(offer => on_trial(board, offer, transfer.amount, entries))
  chosen = offers.first_where(it => it.method == transfer.method) else panic("not on offer")
  markup = markup_cents(board, chosen, transfer.amount)
  var priced = Priced { transfer, fee: chosen.fee.units, markup, lost: 0, cheaper: none }
  for offer in offers {
    saving = priced.fee + markup - cost_cents(board, offer, transfer.amount)
    if saving > priced.lost { (priced.lost, priced.cheaper) = (saving, some(offer.method)) }
  }

  priced
}

pub fn price_all(books: Ledger, entries: Entries = Map()) -> List<Priced> {
  books.receipts.map(receipt => price(books, receipt.transfer, entries))
}

pub fn write_cents(cents: Int) -> Text {
  require cents >= 0

  "${(cents / 100).with_commas()}.{cents / 10 % 10}{cents % 10}"
}

// The fees, the markup, their sum and the losses.
pub fn summary_figures(sent: [Priced]) -> List<Text> {
  (fees, markup) = (sent.sum(it => it.fee), sent.sum(it => it.markup))
  [fees, markup, fees + markup, sent.sum(it => it.lost)].map(cents => write_cents(cents))
}

// What's under "If they had stuck to one method": each method's line, and then the sentence.
pub fn advice_lines(books: Ledger, sent: [Priced]) -> List<Text> {
  var sums = List<(Int, Int, Method)>(), not_offered = List<Text>()
  var savings = List<(Int, Int, Method)>()
  for place, method in [Method.bank, Method.cash, Method.wallet] {
    var cents = 0, missed = 0, kept = 0
    for it in sent {
      board = books.prices.board(it.transfer.destination, it.transfer.day)
        else panic("there are no prices")
      match board.offers.first_where(offer => offer.method == method) {
        some(offer) => cents += cost_cents(board, offer, it.transfer.amount)
        none => (missed, kept) = (missed + 1, kept + it.fee + it.markup)
      }
    }

    // The transfers that it wasn't offered for keep their real cost.
    savings.push((sent.sum(it => it.fee + it.markup) - cents - kept, missed, method))
    if missed == 0 {
      sums.push((cents, place, method))
    } else {
      not_offered.push(
        "{method.label} Not offered for {missed} of {sent.size.with_noun("transfer", "transfers")}"
      )
    }
  }

  sums.sort_by(((cents, place, _)) => (cents, place))
  savings.sort_by(((saved, missed, _)) => (-saved, missed > 0))
  (saved, missed, best) = savings[0]
  sentence = if saved <= 0 {
    "No single method would have cost less."
  } else if missed == 0 {
    "Sticking to {best.noun} would have saved {write_cents(saved)}."
  } else {
    "Using {best.noun} whenever it was offered ({sent.size - missed} of {sent.size} transfers) "
      + "would have saved {write_cents(saved)}."
  }

  sums.map(((cents, _, method)) => "{method.label} {write_cents(cents)}") + not_offered + [sentence]
}

pub fn dollars_sent(sent: [Priced]) -> Int { sent.sum(it => it.transfer.amount) }

pub fn cost_percent(sent: [Priced]) -> F64 {
  F64(sent.sum(it => it.fee + it.markup)) / F64(dollars_sent(sent))
}

// This is long division, and a half goes up.
pub fn write_cost_percent(sent: [Priced]) -> Text {
  hundredths = 100 * sent.sum(it => it.fee + it.markup) / dollars_sent(sent)
  tenths = hundredths / 10 + (if hundredths % 10 >= 5 { 1 } else { 0 })
  "{tenths / 10}.{tenths % 10}%"
}
