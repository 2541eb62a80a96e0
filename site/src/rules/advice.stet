// What a customer's transfers would have cost, had they all gone by one method.
import ./audit { Receipt, Transfer }
import ./cost { Method }
import ./market { Market }
import ./money { Usd }
import ./totals { total }

pub data Figure { method: Method, cost: Usd }

// A method that wasn't on offer for `missed` of the transfers, so nobody could have stuck to it.
pub data RuledOut { method: Method, missed: Int }

pub data Saving { method: Method, sum: Usd }

pub data Advice {
  // The cheapest is first.
  figures: List<Figure>,
  ruled_out: List<RuledOut>,
  // This is none if no single method would have cost less.
  saving: Saving?,
}

pub fn advise(receipts: [Receipt], prices: Market) -> Advice {
  // Each method is listed once. It has a figure just if it was on offer for every transfer.
  claim every method: Method {
    result.figures.count(it => it.method == method)
        + result.ruled_out.count(it => it.method == method)
      == 1
  }

  claim every it in result.figures {
    times_missed(it.method, receipts, prices) == 0
      and it.cost.units == cents_in_all(it.method, receipts, prices)
  }

  claim every it in result.ruled_out {
    it.missed > 0 and it.missed == times_missed(it.method, receipts, prices)
  }

  claim every i in 1..result.figures.size { comes_before(result.figures[i - 1], result.figures[i]) }

  // The saving is the total cost less the first figure, to the cent, and no figure is lower.
  spec paid = receipts.sum(it => it.cost.total.units)
  claim (result.saving is none) == every it in result.figures { it.cost.units >= paid }
  claim if result.saving is some(saving) {
    result.figures.first() is some(first)
      and first.method == saving.method
      and saving.sum.units == paid - first.cost.units
      and every it in result.figures { it.cost >= first.cost }
  }

  // Nobody is told to stick to a method that they couldn't have used, or promised more than they
  // lost.
  claim if result.saving is some(saving) {
    every it in receipts { cents_by(saving.method, it.transfer, prices) is not none }
  }

  claim if result.saving is some(saving) and are_priced_from(receipts, prices) {
    0 < saving.sum.units <= receipts.sum(it => it.lost.units)
  }

  var figures = List<Figure>(), ruled_out = List<RuledOut>()
  for method in Method.all {
    (cost, missed) = price_all_by(method, receipts, prices)
    if missed == 0 {
      figures.push(Figure { method, cost })
    } else {
      ruled_out.push(RuledOut { method, missed })
    }
  }

  figures.sort_by(figure => figure.cost)
  proof if figures.first() is some(first) {
    saves_no_more_than_lost(first.method, receipts, prices)
  }

  Advice { saving: saving_on(total(receipts).cost.total, figures), figures, ruled_out }
}

// The cost of the transfers that this method was on offer for, and the number of the others.
fn price_all_by(method: Method, receipts: [Receipt], prices: Market) -> (Usd, Int) {
  claim result.0.units == cents_in_all(method, receipts, prices)
  claim result.1 == times_missed(method, receipts, prices)

  var sum: Usd = 0, missed = 0
  for it in receipts {
    match cost_by(method, it.transfer, prices) {
      some(cost) => sum += cost
      none => missed += 1
    }
  }

  (sum, missed)
}

// The total on the receipt that this method would have given, or none if it wasn't on offer.
fn cost_by(method: Method, transfer: Transfer, prices: Market) -> Usd? {
  claim result?.units == cents_by(method, transfer, prices)

  audit.audit(Transfer { ..transfer, method }, prices)?.cost.total
}

fn saving_on(paid: Usd, figures: [Figure]) -> Saving? {
  first = try figures.first()
  if first.cost < paid { Saving { method: first.method, sum: paid - first.cost } } else { none }
}

// This goes straight to the offer for the transfer's own destination and day.
spec fn cents_by(method: Method, transfer: Transfer, prices: Market) -> Int? {
  board = try prices.board(transfer.destination, transfer.day)
  offer = try board.offer(method)
  offer.cost(transfer.amount, board.midmarket).total.units
}

spec fn cents_in_all(method: Method, receipts: [Receipt], prices: Market) -> Int {
  receipts.sum(it => cents_by(method, it.transfer, prices) else 0)
}

spec fn times_missed(method: Method, receipts: [Receipt], prices: Market) -> Int {
  receipts.count(it => cents_by(method, it.transfer, prices) is none)
}

spec fn comes_before(a: Figure, b: Figure) -> Bool {
  a.cost < b.cost
    or (a.cost == b.cost
      and (a.method, b.method) is (:bank, :cash) | (:bank, :wallet) | (:cash, :wallet))
}

spec fn are_priced_from(receipts: [Receipt], prices: Market) -> Bool {
  every it in receipts { audit.audit(it.transfer, prices) == it }
}

proof fn saves_no_more_than_lost(method: Method, receipts: [Receipt], prices: Market) {
  claim if are_priced_from(receipts, prices) and times_missed(method, receipts, prices) == 0 {
    receipts.sum(it => it.cost.total.units) - cents_in_all(method, receipts, prices)
      <= receipts.sum(it => it.lost.units)
  }

  if receipts.size > 0 {
    saves_no_more_than_lost(method, receipts[..receipts.size - 1], prices)
  }
}
