import ./fixtures { april_1, march_31, sent, small_market }

test "a loss is measured against the cheapest method, and not just any cheaper one" {
  receipt = sent(100, :bank)
  expect (receipt.cost.total, receipt.cheaper, receipt.lost) == (9, some(:wallet), 5)
  expect receipt.received().label() == "1,980.00 MXN" and receipt.arrived() == 99
}

test "a method that was only offered on another day, or elsewhere, is no alternative" {
  by_cash = sent(100, :cash, day: march_31)
  expect by_cash.cheaper is none and by_cash.lost == 0
  by_bank = sent(100, :bank, day: march_31)
  expect by_bank.cheaper == :cash and by_bank.lost == 4
}

test "a tie is no loss, whichever method was chosen" {
  expect sent(200, each(Method.cash, Method.wallet)).cheaper is none
}

test "a transfer by a method that wasn't on offer is refused" {
  transfer = Transfer {
    id: 0,
    customer_id: 0,
    day: march_31,
    destination: :mexico,
    method: :wallet,
    amount: 100,
  }

  expect audit(transfer, small_market()) is none
  expect audit(Transfer { ..transfer, day: april_1, destination: :kenya }, small_market()) is none
}
