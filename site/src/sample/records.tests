test "every customer has a name of their own, and has sent something" {
  books = invent_ledger()
  expect Set.of(books.customers.map(customer => customer.name)).size == 250
  expect Set.of(books.receipts.map(receipt => receipt.transfer.customer_id)).size == 250
}

test "Guatemala's wallet is an alternative only once it has opened" {
  receipts = invent_ledger().receipts.filter(it => it.transfer.destination == :guatemala)
  months = receipts.filter(it => it.cheaper == :wallet).map(it => it.transfer.day.month)
  expect months.min() == 6
}

test "El Salvador uses the dollar, so it has no markup" {
  receipts = invent_ledger().receipts.filter(it => it.transfer.destination == :el_salvador)
  expect receipts.size > 100 and receipts.all(it => it.cost.markup == 0)
}
