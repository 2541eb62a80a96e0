// The bank's records.
import ./audit { Receipt, Transfer }
import ./market { Market }
import ./totals { Totals, total_by }

pub table Habit | label: Str {
  weekly        | "Every week"
  fortnightly   | "Every two weeks"
  monthly       | "Every month"
  occasional    | "Now and then"
}

pub data Customer { name: Text, habit: Habit }

// A customer's id is their position in `customers`.
pub type Ledger {
  pub readonly customers: List<Customer>,
  pub readonly prices: Market,
  pub readonly receipts: List<Receipt>,
}
  // No receipt names a cost or an alternative that these prices don't have, as it could if it had
  // been priced from others, or if a day had been posted again since.
  claim every receipt in @receipts { audit.audit(receipt.transfer, @prices) == receipt }
  claim every receipt in @receipts { 0 <= receipt.transfer.customer_id < @customers.size }

pub fn Ledger.new(take prices: Market) -> Ledger { Ledger { customers: [], prices, receipts: [] } }

pub fn Ledger.add_customer(edit self, take customer: Customer) { @customers.push(customer) }

// Returns false if there's no such customer, or the method wasn't on offer.
pub fn Ledger.add_transfer(edit self, transfer: Transfer) -> Bool {
  spec priced = audit.audit(transfer, old @prices)
  claim result == (0 <= transfer.customer_id < @customers.size and priced is not none)
  claim if result and priced is some(added) { @receipts == old @receipts + [added] }
  claim if not result { identical(self, old self) }

  if not 0 <= transfer.customer_id < @customers.size { return false }
  receipt = audit.audit(transfer, @prices) else return false
  @receipts.push(receipt)
  true
}

fn Ledger.sender(self, receipt: Receipt) -> read Customer {
  @customers[receipt.transfer.customer_id]
}

// This isn't in the view, since total_by can't be proved for a key that reads the page's state.
pub fn Ledger.total_by_habit(self, receipts: [Receipt]) -> Map<Habit, Totals> {
  total_by(receipts, receipt => @sender(receipt).habit)
}
