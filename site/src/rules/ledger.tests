import ./fixtures { march_31, sent, small_market }

test "a ledger takes a transfer only from a known customer, by a method that was on offer" {
  receipt = sent(100, :wallet)
  var books = Ledger(small_market())
  expect not books.add_transfer(receipt.transfer)

  books.add_customer(Customer { name: "Ana Cruz", habit: :monthly })
  expect not books.add_transfer(Transfer { ..receipt.transfer, customer_id: -1 })
  expect not books.add_transfer(Transfer { ..receipt.transfer, day: march_31 })
  expect books.add_transfer(receipt.transfer)
  expect books.receipts == [receipt]
}
