// What a trial would change, for the bank and for each customer.
import ./audit { Receipt }
import ./market { Market }
import ./money { Usd }
import ./reprice { reprice }
import ./totals { Totals, total }
import ./trial { Trial }

// What one customer's transfers cost.
pub data Bill { charged: Usd = 0, on_trial: Usd = 0 }

// This is negative for a saving.
pub fn Bill.change(self) -> Usd { @on_trial - @charged }

pub type Outcome {
  // The receipts on trial.
  pub readonly receipts: List<Receipt>,
  pub readonly charged: Totals,
  pub readonly on_trial: Totals,
  // These are by the customer's id.
  pub readonly bills: Map<Int, Bill>,
}

// The receipts have to be from these prices.
pub fn try_out(trial: Trial, real: [Receipt], prices: Market) -> Outcome {
  claim result.receipts.size == real.size
  claim every i in 0..real.size {
    reprice(real[i].transfer, prices, trial) == result.receipts[i]
  }

  claim totals.adds_up(result.charged, real) and totals.adds_up(result.on_trial, result.receipts)
  claim are_bills_for(result.bills, real, result.receipts)

  // The customers' changes add up to the bank's, to the cent.
  claim result.bills.values().sum(bill => bill.on_trial.units - bill.charged.units)
    == result.on_trial.cost.total.units - result.charged.cost.total.units

  tried = real.map(it => reprice(it.transfer, prices, trial) else panic("it was once on offer"))
  Outcome {
    charged: total(real),
    on_trial: total(tried),
    bills: bills_for(real, tried),
    receipts: tried,
  }
}

fn bills_for(real: [Receipt], tried: [Receipt]) -> Map<Int, Bill> {
  claim are_bills_for(result, real, tried)
  claim result.values().sum(bill => bill.on_trial.units - bill.charged.units)
    == tried.sum(it => it.cost.total.units) - real.sum(it => it.cost.total.units)

  var bills = Map<Int, Bill>()
  for it in real {
    bills.get_or_insert(it.transfer.customer_id, Bill {}).charged += it.cost.total
  }

  for it in tried {
    bills.get_or_insert(it.transfer.customer_id, Bill {}).on_trial += it.cost.total
  }

  bills
}

// Just those who sent something have a bill, and it comes from just their own receipts.
spec fn are_bills_for(bills: Map<Int, Bill>, real: [Receipt], tried: [Receipt]) -> Bool {
  every id: Int {
    bills.has(id) == (sent_by(id, real) or sent_by(id, tried))
      and (bills.get(id)?.charged.units else 0) == cents_paid_by(id, real)
      and (bills.get(id)?.on_trial.units else 0) == cents_paid_by(id, tried)
  }
}

spec fn sent_by(id: Int, receipts: [Receipt]) -> Bool {
  any it in receipts { it.transfer.customer_id == id }
}

spec fn cents_paid_by(id: Int, receipts: [Receipt]) -> Int {
  receipts.sum(it => if it.transfer.customer_id == id { it.cost.total.units } else { 0 })
}

// This is negative if the bank gives something up.
pub fn Outcome.bank_gain(self) -> Usd { @on_trial.cost.total - @charged.cost.total }

pub data HeadCount { less: Int, more: Int, same: Int }

pub fn Outcome.head_count(self) -> HeadCount {
  claim result.less == @bills.values().count(bill => bill.on_trial < bill.charged)
  claim result.more == @bills.values().count(bill => bill.on_trial > bill.charged)
  claim result.same == @bills.values().count(bill => bill.on_trial == bill.charged)

  bills = @bills.values()
  HeadCount {
    less: bills.count(bill => bill.change() < 0),
    more: bills.count(bill => bill.change() > 0),
    same: bills.count(bill => bill.change() == 0),
  }
}
