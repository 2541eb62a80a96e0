// Adds up receipts. Every sum here is in dollars.
import ./audit { Receipt }
import ./cost { Cost, nothing }
import ./money { Usd }
import ./percentages { Percent, is_nearest, percent_of }

pub type Totals {
  pub readonly count: Int,
  pub readonly sent: Usd,
  pub readonly arrived: Usd,
  pub readonly cost: Cost,
  pub readonly lost: Usd,
  // The number of transfers that had a cheaper alternative.
  pub readonly overpaid: Int,
}
  // Every cent that customers handed over either arrived or is counted as a cost.
  claim @sent + @cost.fee == @arrived + @cost.total

pub const zero = Totals { count: 0, sent: 0, arrived: 0, cost: nothing, lost: 0, overpaid: 0 }

fn Totals.plus(self, receipt: Receipt) -> Totals {
  Totals {
    count: @count + 1,
    sent: @sent + Usd(receipt.transfer.amount),
    arrived: @arrived + receipt.arrived(),
    cost: @cost.plus(receipt.cost),
    lost: @lost + receipt.lost,
    overpaid: @overpaid + (if receipt.cheaper is none { 0 } else { 1 }),
  }
}

pub spec fn adds_up(sum: Totals, receipts: [Receipt]) -> Bool {
  opaque
  sum.count == receipts.size
    and sum.sent.units == receipts.sum(it => 100 * it.transfer.amount)
    and sum.arrived == receipts.sum(it => it.arrived())
    and sum.cost.fee == receipts.sum(it => it.cost.fee)
    and sum.cost.markup == receipts.sum(it => it.cost.markup)
    and sum.cost.total == receipts.sum(it => it.cost.total)
    and sum.lost == receipts.sum(it => it.lost)
    and sum.overpaid == receipts.count(it => it.lost > 0)
}

proof fn plus_adds_up(sum: Totals, earlier: [Receipt], receipt: Receipt) {
  require adds_up(sum, earlier)
  claim if sum.plus(receipt) returns next { adds_up(next, earlier + [receipt]) }
}

pub fn total(receipts: [Receipt]) -> Totals {
  claim adds_up(result, receipts)

  var sum = zero
  for receipt in receipts { sum = sum.plus(receipt) }

  sum
}

// The totals of the receipts that share each key.
pub fn total_by<K: Key + Owned + Copy>(
  receipts: [Receipt],
  key: fn(Receipt) -> K,
) -> Map<K, Totals> {
  // Every receipt has a group, and every figure of a group comes from just its own receipts.
  claim every receipt in receipts { result.has(key(receipt)) }
  claim every group, sum in result {
    sum.count > 0 and adds_up(sum, receipts.filter(it => key(it) == group))
  }

  // However the receipts are grouped, the groups add up to the whole.
  claim result.values().sum(sum => sum.count) == receipts.size
  claim result.values().sum(sum => sum.cost.total) == receipts.sum(it => it.cost.total)
  claim result.values().sum(sum => sum.lost) == receipts.sum(it => it.lost)

  var sums = Map<K, Totals>()
  for at, receipt in receipts {
    invariant every done in receipts[..at] { sums.has(key(done)) }
    invariant every other, sum in sums {
      sum.count > 0 and adds_up(sum, receipts[..at].filter(it => key(it) == other))
    }

    invariant sums.values().sum(sum => sum.count) == at
    invariant sums.values().sum(sum => sum.cost.total) == receipts[..at].sum(it => it.cost.total)
    invariant sums.values().sum(sum => sum.lost) == receipts[..at].sum(it => it.lost)

    group = key(receipt)
    so_far = sums.get(group) else zero
    next = so_far.plus(receipt)

    // The receipt joins the end of its own group, which may be a new one.
    prove adds_up(next, receipts[..at + 1].filter(it => key(it) == group)) by {
      earlier = receipts[..at].filter(it => key(it) == group)
      prove if not sums.has(group) { earlier.size == 0 }
      prove receipts[..at + 1].filter(it => key(it) == group) == earlier + [receipt]
      plus_adds_up(so_far, earlier, receipt)
    }

    // It joins no other.
    prove every other, _ in sums {
      other == group
        or receipts[..at + 1].filter(it => key(it) == other)
          == receipts[..at].filter(it => key(it) == other)
    }

    sums[group] = next
  }

  sums
}

// The groups that lost anything, from the largest loss down.
pub fn rank_losses<K: Key + Owned + Copy>(sums: Map<K, Totals>) -> List<(K, Totals)> {
  claim every group, sum in sums { sum.lost <= 0 or result.has((group, sum)) }
  claim every row in result { row.1.lost > 0 and sums.get(row.0) == row.1 }
  claim result.size == sums.values().count(sum => sum.lost > 0)
  claim every i in 1..result.size { result[i - 1].1.lost >= result[i].1.lost }

  groups = sums.map((group, sum) => (group, sum))
  groups.filter(((_, sum)) => sum.lost > 0).sorted_by(((_, sum)) => -sum.lost)
}

// A part of the cost as a percentage of what was sent, so large transfers weigh more than small.
// It's for drawing and ordering, and is never written on the page.
pub fn Totals.unrounded_percent(self, part: Usd) -> F64 {
  if @sent == 0 { 0.0 } else { 100.0 * F64(part) / F64(@sent) }
}

pub fn Totals.unrounded_cost_percent(self) -> F64 { @unrounded_percent(@cost.total) }

pub fn Totals.rounded_cost_percent(self) -> Percent {
  claim if @sent > 0 { is_nearest(result, @cost.total.units, @sent.units) }

  percent_of(@cost.total.units, @sent.units)
}
