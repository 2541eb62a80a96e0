// What a customer's transfers would have cost, had they all gone by one method.
import ./audit { Receipt, Transfer }
import ./cost { Method }
import ./market { Market }
import ./money { Usd }

// A method's figure, which is what all of the transfers would have cost by it.
pub data MethodCost { method: Method, cost: Usd }

// A method that wasn't on offer for `missed` of the transfers, and so has no figure.
pub data NotOffered { method: Method, missed: Int }

// What a method would have saved on the transfers that it was on offer for, which are all but
// `missed` of them.
pub data Saving { method: Method, sum: Usd, missed: Int }

pub data Advice {
  // The cheapest is first.
  figures: List<MethodCost>,
  not_offered: List<NotOffered>,
  // This is none if no single method would have cost less.
  saving: Saving?,
}

pub fn advise(receipts: [Receipt], prices: Market) -> Advice {
  // Each method is listed once. It has a figure just if it was on offer for every transfer.
  claim every method: Method {
    result.figures.count(it => it.method == method)
        + result.not_offered.count(it => it.method == method)
      == 1
  }

  claim every it in result.figures {
    times_missed(it.method, receipts, prices) == 0
      and it.cost.units == cents_in_all(it.method, receipts, prices)
  }

  claim every it in result.not_offered {
    it.missed > 0 and it.missed == times_missed(it.method, receipts, prices)
  }

  claim every i in 1..result.figures.size { comes_before(result.figures[i - 1], result.figures[i]) }

  // There's advice just if some method would have saved something. Its saving is exact to the cent,
  // no other method's is larger, and it wins any tie.
  claim (result.saving is none)
    == every method: Method { cents_saved(method, receipts, prices) <= 0 }
  claim if result.saving is some(saving) {
    saving.sum.units == cents_saved(saving.method, receipts, prices)
      and saving.missed == times_missed(saving.method, receipts, prices)
      and every other: Method {
        other == saving.method or is_better_advice(saving.method, other, receipts, prices)
      }
  }

  // Nobody is sent to a method that they never could have used, or promised more than they lost.
  claim if result.saving is some(saving) {
    any it in receipts { cents_by(saving.method, it.transfer, prices) is not none }
  }

  claim if result.saving is some(saving) and are_priced_from(receipts, prices) {
    0 < saving.sum.units <= receipts.sum(it => it.lost.units)
  }

  // The advice never disagrees with the figures above it. None of them would have saved more, and
  // if its own method has one, the saving is the total cost less that.
  spec paid = receipts.sum(it => it.cost.total.units)
  claim every it in result.figures {
    paid - it.cost.units <= (result.saving?.sum.units else 0)
      and if result.saving is some(saving) and saving.method == it.method {
        saving.sum.units == paid - it.cost.units
      }
  }

  var figures = List<MethodCost>(), not_offered = List<NotOffered>(), best: Saving? = none
  for method in Method.all {
    Repriced { cost, saving } = price_all_by(method, receipts, prices)
    if saving.missed == 0 {
      figures.push(MethodCost { method, cost })
    } else {
      not_offered.push(NotOffered { method, missed: saving.missed })
    }

    if saving.beats(best) { best = saving }
  }

  figures.sort_by(figure => (figure.cost, place_in_tie(figure.method)))
  proof if best is some(saving) { saves_no_more_than_lost(saving.method, receipts, prices) }

  Advice { figures, not_offered, saving: best }
}

// The cost by one method of the transfers that it was on offer for, and its saving on them.
data Repriced { cost: Usd, saving: Saving }

fn price_all_by(method: Method, receipts: [Receipt], prices: Market) -> Repriced {
  claim result.cost.units == cents_in_all(method, receipts, prices)
  claim result.saving.method == method
  claim result.saving.sum.units == cents_saved(method, receipts, prices)
  claim result.saving.missed == times_missed(method, receipts, prices)
  claim if result.saving.missed == 0 {
    result.cost.units + result.saving.sum.units == receipts.sum(it => it.cost.total.units)
  }

  var sum: Usd = 0, saved: Usd = 0, missed = 0
  for it in receipts {
    match cost_by(method, it.transfer, prices) {
      some(cost) => {
        sum += cost
        saved += it.cost.total - cost
      }
      none => missed += 1
    }
  }

  Repriced { cost: sum, saving: Saving { method, sum: saved, missed } }
}

// This settles the last tie, both in the list and in the advice. The lowest place wins.
table place_in_tie(method: Method) -> Int {
  :bank   => 1
  :cash   => 2
  :wallet => 3
}

// Whether to advise this method in place of the best so far. Only a saving above zero is advised,
// and the largest wins. In a tie, a method that was on offer for every transfer comes first.
fn Saving.beats(self, best: Saving?) -> Bool {
  rival = best else return @sum > 0
  if @sum != rival.sum { return @sum > rival.sum }
  if (@missed == 0) != (rival.missed == 0) { return @missed == 0 }
  place_in_tie(@method) < place_in_tie(rival.method)
}

// The total on the receipt that this method would have given, or none if it wasn't on offer.
fn cost_by(method: Method, transfer: Transfer, prices: Market) -> Usd? {
  claim result?.units == cents_by(method, transfer, prices)

  audit.audit(Transfer { ..transfer, method }, prices)?.cost.total
}

// This goes straight to the offer for the transfer's own destination and day.
spec fn cents_by(method: Method, transfer: Transfer, prices: Market) -> Int? {
  board = try prices.board(transfer.destination, transfer.day)
  offer = try board.offer(method)
  offer.cost(transfer.amount, board.midmarket).total.units
}

spec fn cents_in_all(method: Method, receipts: [Receipt], prices: Market) -> Int {
  receipts.sum(it => cents_by(method, it.transfer, prices) else 0)
}

spec fn times_missed(method: Method, receipts: [Receipt], prices: Market) -> Int {
  receipts.count(it => cents_by(method, it.transfer, prices) is none)
}

spec fn cents_saved(method: Method, receipts: [Receipt], prices: Market) -> Int {
  receipts.sum(it => match cents_by(method, it.transfer, prices) {
    some(cents) => it.cost.total.units - cents
    none => 0
  })
}

spec fn wins_tie(a: Method, b: Method) -> Bool {
  (a, b) is (:bank, :cash) | (:bank, :wallet) | (:cash, :wallet)
}

spec fn comes_before(a: MethodCost, b: MethodCost) -> Bool {
  a.cost < b.cost or (a.cost == b.cost and wins_tie(a.method, b.method))
}

spec fn is_better_advice(a: Method, b: Method, receipts: [Receipt], prices: Market) -> Bool {
  lead = cents_saved(a, receipts, prices) - cents_saved(b, receipts, prices)
  a_was_always_offered = times_missed(a, receipts, prices) == 0
  b_was_always_offered = times_missed(b, receipts, prices) == 0
  if lead != 0 { return lead > 0 }
  if a_was_always_offered != b_was_always_offered { return a_was_always_offered }
  wins_tie(a, b)
}

spec fn are_priced_from(receipts: [Receipt], prices: Market) -> Bool {
  every it in receipts { audit.audit(it.transfer, prices) == it }
}

proof fn saves_no_more_than_lost(method: Method, receipts: [Receipt], prices: Market) {
  claim if are_priced_from(receipts, prices) {
    cents_saved(method, receipts, prices) <= receipts.sum(it => it.lost.units)
  }

  if receipts.size > 0 {
    saves_no_more_than_lost(method, receipts[..receipts.size - 1], prices)
  }
}
