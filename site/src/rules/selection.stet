// Which transfers the page is showing.
import ./audit { Receipt, Transfer }
import ./bands { Span, all_amounts }
import ./cost { Method }
import ./market { Destination }

// An empty list of destinations or methods stands for all of them.
pub data Selection {
  destinations: List<Destination> = [],
  methods: List<Method> = [],
  amounts: Span = all_amounts,
}

pub fn Selection.has_destination(self, destination: Destination) -> Bool {
  @destinations.is_empty() or @destinations.has(destination)
}

pub fn Selection.has_method(self, method: Method) -> Bool {
  @methods.is_empty() or @methods.has(method)
}

fn Selection.has(self, transfer: Transfer) -> Bool {
  @has_destination(transfer.destination)
    and @has_method(transfer.method)
    and @amounts.has(transfer.amount)
}

pub fn Selection.pick(self, receipts: [Receipt]) -> List<Receipt> {
  claim result == receipts.filter(receipt => @asks_for(receipt.transfer))

  // Nobody's transfer is hidden until something has been chosen.
  claim if self == Selection {} { result == receipts }

  receipts.filter(receipt => @has(receipt.transfer))
}

// This is written apart from the helpers above, so that a slip in one of them can't change both.
spec fn Selection.asks_for(self, transfer: Transfer) -> Bool {
  (@destinations.size == 0 or any chosen in @destinations { chosen == transfer.destination })
    and (@methods.size == 0 or any chosen in @methods { chosen == transfer.method })
    and @amounts.low() <= transfer.amount <= @amounts.high()
}

pub fn toggle<T: Equal + Owned + Copy>(edit chosen: List<T>, item: T) {
  claim chosen.has(item) == not old chosen.has(item)
  claim chosen.filter(other => other != item) == old chosen.filter(other => other != item)

  if chosen.has(item) { chosen.retain(other => other != item) } else { chosen.push(item) }
}
