// The arithmetic of the cost curves and their dots. Each figure is a percentage of an amount.
import ./audit { Receipt }
import ./cost { Counting }
import ./money { Amount }
import ./percentages { Percent, percent_of }
import ./totals { Totals }

// The height of one transfer's dot.
pub fn dot_height(receipt: Receipt, counting: Counting) -> F64 {
  F64(receipt.cost.counted(counting).total.units) / F64(receipt.transfer.amount)
}

// What a transfer of this size would cost, at these transfers' average fee and average markup.
pub fn curve_height(sum: Totals, dollars: F64, counting: Counting) -> F64 {
  require sum.count > 0

  paid = sum.cost.counted(counting)
  average_fee = F64(paid.fee) / F64(sum.count)
  100.0 * average_fee / dollars + sum.unrounded_percent(paid.markup)
}

// The same figure for the readout, over one denominator so that it's rounded only once.
pub fn curve_percent(sum: Totals, amount: Amount, counting: Counting) -> Percent {
  require sum.count > 0

  paid = sum.cost.counted(counting)
  if_all_sent_amount = i128(sum.count) * 100 * amount
  part = i128(paid.fee.units) * sum.sent.units + if_all_sent_amount * paid.markup.units
  percent_of(part, if_all_sent_amount * sum.sent.units)
}
