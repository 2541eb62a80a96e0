// The bank's records.
import ./audit { Receipt }
import ./market { Market }

pub table Habit | label: Str {
  weekly        | "Every week"
  fortnightly   | "Every two weeks"
  monthly       | "Every month"
  occasional    | "Now and then"
}

pub data Customer { name: Text, habit: Habit }

// A customer's id is their position in `customers`.
pub data Ledger { customers: List<Customer>, prices: Market, receipts: List<Receipt> }

pub fn Ledger.sender(self, receipt: Receipt) -> read Customer {
  @customers[receipt.transfer.customer_id]
}
