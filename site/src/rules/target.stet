// The UN's target for what a transfer should cost, from its Sustainable Development Goal 10.c.
import ./audit { Receipt }
import ./cost { Counting }
import ./money { Usd }
import ./percentages { Percent, percent_of }

pub const target_percent = 3

// The share of these transfers that cost more than the target.
pub fn percent_over_target(receipts: [Receipt], counting: Counting) -> Percent {
  percent_of(count_over_target(receipts, counting), receipts.size)
}

// A transfer that costs just the target isn't over it.
fn count_over_target(receipts: [Receipt], counting: Counting) -> Int {
  claim if counting == :fee_and_markup {
    result == receipts.count(it => 100 * it.cost.total.units > 3 * Usd(it.transfer.amount).units)
  }

  receipts.count(it => it.cost.counted(counting).total.units > target_percent * it.transfer.amount)
}
