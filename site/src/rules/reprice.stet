// What a transfer would have cost on trial.
import ./audit { Receipt, Transfer, audit_on, is_fairly_compared, is_priced_by }
import ./cost { Offer }
import ./market { Board, Market }
import ./money { Amount, Rate, UnitsPerDollar, Usd }
import ./trial { Entry, Field, Trial, fee_field, markup_field }

// An offer with the trial's fee and markup, before any cap.
fn uncapped(offer: Offer, midmarket: Rate, trial: Trial) -> Offer {
  proved require offer.rate.currency == midmarket.currency
  claim result.method == offer.method and result.rate.currency == midmarket.currency
  claim result.fee.units == (trial.get(fee_field(offer.method))?.units else offer.fee.units)
  claim match trial.get(markup_field(offer.method)) {
    none => result.rate == offer.rate
    some(_) if midmarket.currency == :usd => result.rate == midmarket
    some(markup) =>
      0 <= 10_000 * result.rate.units - midmarket.units * (10_000 - markup.units) < 10_000
  }

  var tried = offer
  if trial.get(fee_field(offer.method)) is some(fee) { tried.fee = Usd.units(fee.units) }
  if trial.get(markup_field(offer.method)) is some(markup) {
    hundredths = if midmarket.currency == :usd { 0 } else { markup.units }
    tried.rate.units = (midmarket.units * (10_000 - hundredths)).ceil_div(10_000)
  }

  tried
}

// The cap's share of the amount, rounded down to a cent.
fn limit_for(amount: Amount, cap: Entry) -> Usd {
  proved require 0 <= cap.units <= 2500
  claim 0 <= amount * cap.units - 100 * result.units < 100

  Usd.units(amount * cap.units / 100)
}

fn capped(offer: Offer, amount: Amount, midmarket: Rate, limit: Usd) -> Offer {
  proved require offer.rate.currency == midmarket.currency and limit >= 0
  claim result.method == offer.method and result.rate.currency == midmarket.currency

  spec before = offer.cost(amount, midmarket)
  spec after = result.cost(amount, midmarket)
  claim after.total <= limit and after.total <= before.total
  claim if before.total <= limit { result == offer }

  // The fee is cut just enough, and the rate is left alone while the fee can bear the cut.
  claim if before.markup <= limit < before.total {
    result.rate == offer.rate and after.total == limit
  }

  // Otherwise no lower rate would do.
  claim if before.markup > limit {
    result.fee == 0 and every lower: UnitsPerDollar {
      lower >= result.rate.units or markup_at(lower, amount, midmarket) > limit
    }
  }

  cost = offer.cost(amount, midmarket)
  if cost.total <= limit { return offer }
  if cost.markup <= limit { return Offer { ..offer, fee: limit - cost.markup } }

  // What arrives is rounded to the nearest cent, so it may fall half a cent short of this.
  must_arrive = Usd(amount) - limit
  units = ((2 * must_arrive.units - 1) * midmarket.units).ceil_div(200 * amount)
  Offer { ..offer, fee: 0, rate: Rate { ..midmarket, units } }
}

spec fn markup_at(units: UnitsPerDollar, amount: Amount, midmarket: Rate) -> Usd {
  Usd(amount) - Rate { ..midmarket, units }.convert(amount).to_usd(midmarket)
}

// A cap depends on the amount, so this is the offer for just that amount.
pub fn offer_on_trial(offer: Offer, amount: Amount, midmarket: Rate, trial: Trial) -> Offer {
  proved require offer.rate.currency == midmarket.currency
  claim result.method == offer.method and result.rate.currency == midmarket.currency

  // The cap applies last, and only if there is one.
  spec before = uncapped(offer, midmarket, trial)
  claim match trial.get(:cap) {
    none => result == before
    some(share) => result == capped(before, amount, midmarket, limit_for(amount, share))
  }

  tried = uncapped(offer, midmarket, trial)
  cap = trial.get(:cap) else return tried
  capped(tried, amount, midmarket, limit_for(amount, cap))
}

fn board_on_trial(real: Board, amount: Amount, trial: Trial) -> Board {
  claim (result.destination, result.day) == (real.destination, real.day)
  claim result.midmarket == real.midmarket
  claim result.offers == real.offers.map(it => offer_on_trial(it, amount, real.midmarket, trial))
  claim if is_empty(trial) { result == real }

  var board = Board(real.destination, real.day, real.midmarket.units)
  for offer in real.offers {
    tried = offer_on_trial(offer, amount, real.midmarket, trial)

    // allow(slow-guard): A board has at most three offers to check.
    board.add(tried.method, tried.fee, tried.rate.units)
  }

  board
}

// Returns none for a transfer that couldn't have been sent at the real prices either.
pub fn reprice(transfer: Transfer, prices: Market, trial: Trial) -> Receipt? {
  spec posted = prices.board(transfer.destination, transfer.day)
  claim (result is none) == (audit.audit(transfer, prices) is none)
  claim if result is some(receipt) and posted is some(real) {
    board = board_on_trial(real, transfer.amount, trial)
    receipt.transfer == transfer
      and is_priced_by(receipt, board)
      and is_fairly_compared(receipt, board)
  }

  // The transfer itself costs what its own method's real offer does on trial.
  claim if result is some(receipt) and posted is some(real) {
    real.offer(transfer.method) is some(offer)
      and receipt.cost == offer_on_trial(offer, transfer.amount, real.midmarket, trial)
        .cost(transfer.amount, real.midmarket)
  }

  // Under a cap, no transfer costs more than that share of its amount.
  claim if result is some(receipt) and trial.get(:cap) is some(cap) {
    100 * receipt.cost.total.units <= transfer.amount * cap.units
  }

  // An empty trial reproduces the real receipt.
  claim if is_empty(trial) { result == audit.audit(transfer, prices) }

  // The alternative was really on offer, there and then.
  claim if result is some(receipt) and receipt.cheaper is some(method) {
    posted is some(real) and real.offers.any(offer => offer.method == method)
  }

  real = try prices.board(transfer.destination, transfer.day)
  audit_on(board_on_trial(real, transfer.amount, trial), transfer)
}

spec fn is_empty(trial: Trial) -> Bool {
  every field: Field { trial.get(field) is none }
}

// No transfer costs more than it would under a trial that's the same but has no cap.
pub proof fn cap_only_helps(transfer: Transfer, prices: Market, trial: Trial, no_cap: Trial) {
  require every field: Field {
    no_cap.get(field) == if field == :cap { none } else { trial.get(field) }
  }

  claim if reprice(transfer, prices, trial) returns some(receipt)
      and reprice(transfer, prices, no_cap) returns some(without) {
    receipt.cost.total <= without.cost.total
  }

  if prices.board(transfer.destination, transfer.day) is some(real)
      and real.offer(transfer.method) is some(offer) {
    prove uncapped(offer, real.midmarket, trial) == uncapped(offer, real.midmarket, no_cap)
  }
}
