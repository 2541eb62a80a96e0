// Finds the amounts at which one method becomes cheaper than another.
//
// Costs are compared here before they're rounded. Each is then a straight line in the amount, so
// two of them cross at most once, while rounded costs can tie and part again several times.
import ./cost { Method, Offer }
import ./market { Board }
import ./money { Amount, Rate, max_amount, min_amount }

// From this amount up, `winner` is cheaper than `loser`.
pub data BreakEven { amount: Amount, winner: Method, loser: Method }

// A run of amounts, including both ends, for which nothing is cheaper than this offer.
pub data Stretch { offer: Offer, from: Amount, to: Amount }

// The cost in cents, multiplied by the midmarket rate so that it needs no rounding.
fn exact_cost(offer: Offer, amount: Amount, midmarket: Rate) -> Int {
  offer.fee.units * midmarket.units + 100 * amount * (midmarket.units - offer.rate.units)
}

fn beats(offer: Offer, other: Offer, amount: Amount, midmarket: Rate) -> Bool {
  exact_cost(offer, amount, midmarket) < exact_cost(other, amount, midmarket)
}

// The amount at which an offer's better rate has made up for its higher fee.
fn overtakes_at(offer: Offer, other: Offer, midmarket: Rate) -> Amount? {
  claim if result is some(from) {
    from > min_amount
      and every amount: Amount { beats(offer, other, amount, midmarket) == (amount >= from) }
  }

  // No crossing is missed.
  claim if result is none and not beats(offer, other, min_amount, midmarket) {
    every amount: Amount { not beats(offer, other, amount, midmarket) }
  }

  extra_fee = (offer.fee.units - other.fee.units) * midmarket.units
  gain_per_dollar = 100 * (offer.rate.units - other.rate.units)
  if gain_per_dollar <= 0 or extra_fee < gain_per_dollar * min_amount { return none }
  Amount.of(extra_fee / gain_per_dollar + 1)
}

// Every crossing between two of the board's methods, from the smallest amount up.
pub fn break_evens(board: Board) -> List<BreakEven> {
  claim every crossing in result { is_on(board, crossing) }
  claim every offer in board.offers {
    every other in board.offers { has_crossings(result, offer, other, board.midmarket) }
  }

  claim has_each_pair_once(result)
  claim every i in 1..result.size { result[i - 1].amount <= result[i].amount }

  var found = List<BreakEven>()
  for i, offer in board.offers {
    invariant every done in board.offers[..i] {
      has_wins(found, done, board.offers, board.midmarket)
    }

    invariant has_each_pair_once(found) and has_no_winner_from(found, board, i)

    for j, other in board.offers {
      // A board has each method once, so no pair that's still to come has been found yet.
      invariant has_each_pair_once(found) and has_no_winner_from(found, board, i + 1)

      // So far, this offer has only been compared with those before `other`.
      invariant every crossing in found {
        crossing.winner != offer.method
          or every k in j..board.offers.size { crossing.loser != board.offers[k].method }
      }

      amount = overtakes_at(offer, other, board.midmarket) else continue
      found.push(BreakEven { amount, winner: offer.method, loser: other.method })
    }
  }

  found.sorted_by(crossing => crossing.amount)
}

// The crossing is between two methods that are both on the board.
spec fn is_on(board: Board, crossing: BreakEven) -> Bool {
  any offer in board.offers {
    any other in board.offers {
      offer.method == crossing.winner
        and other.method == crossing.loser
        and overtakes_at(offer, other, board.midmarket) == some(crossing.amount)
    }
  }
}

// Wherever one more dollar puts `offer` ahead of `other`, the list says so.
spec fn has_crossings(found: [BreakEven], offer: Offer, other: Offer, midmarket: Rate) -> Bool {
  every amount in min_amount + 1..=max_amount {
    if beats(offer, other, amount, midmarket) and not beats(offer, other, amount - 1, midmarket) {
      found.has(BreakEven { amount, winner: offer.method, loser: other.method })
    }
  }
}

spec fn has_each_pair_once(found: [BreakEven]) -> Bool {
  every later in 0..found.size {
    every earlier in 0..later {
      found[earlier].winner != found[later].winner or found[earlier].loser != found[later].loser
    }
  }
}

spec fn has_wins(found: [BreakEven], offer: Offer, others: [Offer], midmarket: Rate) -> Bool {
  every other in others {
    if overtakes_at(offer, other, midmarket) is some(amount) {
      found.has(BreakEven { amount, winner: offer.method, loser: other.method })
    }
  }
}

spec fn has_no_winner_from(found: [BreakEven], board: Board, from: Size) -> Bool {
  every crossing in found {
    every k in from..board.offers.size { crossing.winner != board.offers[k].method }
  }
}

// A tie goes to the lower fee, which was ahead until then, so a stretch starts at a break-even.
fn cheapest(board: Board, amount: Amount) -> Offer {
  proved require not board.offers.is_empty()
  claim is_unbeaten(result, board, amount)

  board.offers.min_by(offer => (exact_cost(offer, amount, board.midmarket), offer.fee))
    else panic("the board has an offer")
}

spec fn is_unbeaten(offer: Offer, board: Board, amount: Amount) -> Bool {
  board.offers.has(offer)
    and every other in board.offers { not beats(other, offer, amount, board.midmarket) }
}

// Divides the amounts from `low` to `high` among the methods that are cheapest for them.
pub fn stretches(board: Board, low: Amount, high: Amount) -> List<Stretch> {
  require low <= high
  claim result.is_empty() == board.offers.is_empty()
  claim result.is_empty() or covers(result, low, high)
  claim every stretch in result { is_right(stretch, board) }

  if board.offers.is_empty() { return [] }
  var found: List<Stretch> = [Stretch { offer: cheapest(board, low), from: low, to: low }]
  for amount in low + 1..=high {
    // Each amount extends the last stretch or starts a new one, so all before it are covered.
    invariant found.size > 0 and covers(found, low, amount - 1)

    // A stretch only grows while its offer is still the cheapest.
    invariant every stretch in found { is_right(stretch, board) }

    offer = cheapest(board, amount)
    if found[found.size - 1].offer == offer {
      found[found.size - 1].to = amount
    } else {
      found.push(Stretch { offer, from: amount, to: amount })
    }
  }

  found
}

spec fn is_right(stretch: Stretch, board: Board) -> Bool {
  stretch.from <= stretch.to
    and every amount in stretch.from..=stretch.to { is_unbeaten(stretch.offer, board, amount) }
}

// The stretches run from `low` to `high`, with no gap or overlap.
spec fn covers(found: [Stretch], low: Int, high: Int) -> Bool {
  found.size > 0
    and found[0].from == low
    and found[found.size - 1].to == high
    and every i in 1..found.size { found[i].from == found[i - 1].to + 1 }
}

// The code and its claims both use exact_cost, so this ties it to the cost that a receipt shows.
pub proof fn exact_cost_rounds_to_total(offer: Offer, amount: Amount, midmarket: Rate) {
  require offer.rate.currency == midmarket.currency

  spec rounded = offer.cost(amount, midmarket).total.units * midmarket.units
  claim -midmarket.units <= 2 * (rounded - exact_cost(offer, amount, midmarket)) < midmarket.units
}

// Someone who goes by the break-evens never pays a cent more for it, once costs are rounded.
pub proof fn break_evens_hold_to_the_cent(
  offer: Offer,
  other: Offer,
  amount: Amount,
  midmarket: Rate,
) {
  require offer.rate.currency == midmarket.currency and other.rate.currency == midmarket.currency
  claim if not beats(other, offer, amount, midmarket) {
    offer.cost(amount, midmarket).total <= other.cost(amount, midmarket).total
  }
}
