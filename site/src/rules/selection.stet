// Which transfers the page is showing.
import ./audit { Receipt, Transfer }
import ./bands { Span, all_amounts }
import ./cost { Method }
import ./market { Destination }

// An empty list of destinations or methods stands for all of them.
pub data Selection {
  destinations: List<Destination> = [],
  methods: List<Method> = [],
  amounts: Span = all_amounts,
}

pub fn Selection.has_destination(self, destination: Destination) -> Bool {
  @destinations.is_empty() or @destinations.has(destination)
}

pub fn Selection.has_method(self, method: Method) -> Bool {
  @methods.is_empty() or @methods.has(method)
}

fn Selection.has(self, transfer: Transfer) -> Bool {
  @has_destination(transfer.destination)
    and @has_method(transfer.method)
    and @amounts.has(transfer.amount)
}

pub fn Selection.pick(self, receipts: [Receipt]) -> List<Receipt> {
  receipts.filter(receipt => @has(receipt.transfer))
}

pub fn toggle<T: Equal + Owned + Copy>(edit chosen: List<T>, item: T) {
  if chosen.has(item) { chosen.retain(other => other != item) } else { chosen.push(item) }
}
