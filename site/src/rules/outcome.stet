// What a trial would change, for the bank and for each customer.
import ./audit { Receipt }
import ./market { Market }
import ./money { Usd }
import ./reprice { reprice }
import ./totals { Totals, total }
import ./trial { Trial }

// What one customer's transfers cost.
pub data Bill { charged: Usd = 0, on_trial: Usd = 0 }

// This is negative for a saving.
pub fn Bill.change(self) -> Usd {
  claim @charged + result == @on_trial

  @on_trial - @charged
}

pub type Outcome {
  // The receipts on trial.
  pub readonly receipts: List<Receipt>,
  pub readonly charged: Totals,
  pub readonly on_trial: Totals,
  // These are by the customer's id.
  pub readonly bills: Map<Int, Bill>,
}
  // The customers' changes add up to the bank's, to the cent.
  claim net_cents(@bills) == @on_trial.cost.total.units - @charged.cost.total.units

// The receipts have to be from these prices.
pub fn try_out(trial: Trial, real: [Receipt], prices: Market) -> Outcome {
  claim result.receipts.size == real.size
  claim every i in 0..real.size {
    reprice(real[i].transfer, prices, trial) == result.receipts[i]
  }

  claim totals.adds_up(result.charged, real) and totals.adds_up(result.on_trial, result.receipts)
  claim are_bills_for(result.bills, real, result.receipts)

  tried = real.map(it => reprice(it.transfer, prices, trial) else panic("it was once on offer"))
  Outcome {
    charged: total(real),
    on_trial: total(tried),
    bills: bills_for(real, tried),
    receipts: tried,
  }
}

fn bills_for(real: [Receipt], tried: [Receipt]) -> Map<Int, Bill> {
  claim are_bills_for(result, real, tried)
  claim net_cents(result) == cents_paid(tried) - cents_paid(real)

  var bills = Map<Int, Bill>()
  for at, it in real {
    invariant are_bills_for(bills, real[..at], tried[..0])
    invariant net_cents(bills) == -cents_paid(real[..at])

    bills.get_or_insert(it.transfer.customer_id, Bill {}).charged += it.cost.total
  }

  for at, it in tried {
    invariant are_bills_for(bills, real, tried[..at])
    invariant net_cents(bills) == cents_paid(tried[..at]) - cents_paid(real)

    bills.get_or_insert(it.transfer.customer_id, Bill {}).on_trial += it.cost.total
  }

  bills
}

// Just those who sent something have a bill, and it comes from just their own receipts.
spec fn are_bills_for(bills: Map<Int, Bill>, real: [Receipt], tried: [Receipt]) -> Bool {
  every id: Int {
    bills.has(id) == (sent_by(id, real) or sent_by(id, tried))
      and (bills.get(id)?.charged.units else 0) == cents_paid_by(id, real)
      and (bills.get(id)?.on_trial.units else 0) == cents_paid_by(id, tried)
  }
}

spec fn net_cents(bills: Map<Int, Bill>) -> Int {
  bills.values().sum(bill => bill.on_trial.units - bill.charged.units)
}

spec fn cents_paid(receipts: [Receipt]) -> Int { receipts.sum(it => it.cost.total.units) }

spec fn sent_by(id: Int, receipts: [Receipt]) -> Bool {
  any it in receipts { it.transfer.customer_id == id }
}

spec fn cents_paid_by(id: Int, receipts: [Receipt]) -> Int {
  receipts.sum(it => if it.transfer.customer_id == id { it.cost.total.units } else { 0 })
}

// This is negative if the bank gives something up.
pub fn Outcome.bank_gain(self) -> Usd {
  claim result.units == net_cents(@bills)

  @on_trial.cost.total - @charged.cost.total
}

pub data HeadCount { less: Int, more: Int, same: Int }

pub fn Outcome.head_count(self) -> HeadCount {
  claim result.less == @bills.values().count(bill => bill.on_trial < bill.charged)
  claim result.more == @bills.values().count(bill => bill.on_trial > bill.charged)
  claim result.same == @bills.values().count(bill => bill.on_trial == bill.charged)

  bills = @bills.values()
  HeadCount {
    less: bills.count(bill => bill.change() < 0),
    more: bills.count(bill => bill.change() > 0),
    same: bills.count(bill => bill.change() == 0),
  }
}
