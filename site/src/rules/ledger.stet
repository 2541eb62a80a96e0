// The bank's records.
import ./audit { Receipt }
import ./market { Market }
import ./totals { Totals, total_by }

pub table Habit | label: Str {
  weekly        | "Every week"
  fortnightly   | "Every two weeks"
  monthly       | "Every month"
  occasional    | "Now and then"
}

pub data Customer { name: Text, habit: Habit }

// A customer's id is their position in `customers`.
pub data Ledger { customers: List<Customer>, prices: Market, receipts: List<Receipt> }

fn Ledger.sender(self, receipt: Receipt) -> read Customer {
  @customers[receipt.transfer.customer_id]
}

// This isn't in the view, since total_by can't be proved for a key that reads the page's state.
pub fn Ledger.total_by_habit(self, receipts: [Receipt]) -> Map<Habit, Totals> {
  total_by(receipts, receipt => @sender(receipt).habit)
}
