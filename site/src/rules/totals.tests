import ./fixtures { march_31, sent }

fn three_receipts() -> List<Receipt> {
  [sent(100, :bank), sent(1000, :bank), sent(150, :wallet, day: march_31, destination: :kenya)]
}

test "pesos and shillings are converted before they're added" {
  sum = total(three_receipts())
  expect sum.count == 3 and sum.sent == 1250 and sum.arrived == 1239
  expect sum.cost.fee == 16.50 and sum.cost.markup == 11 and sum.cost.total == 27.50
  expect sum.lost == 5 and sum.overpaid == 1
  expect sum.cost_percent() == 2.2
}

test "each group has only its own receipts" {
  sums = total_by(three_receipts(), it => it.transfer.method)
  expect sums.map((method, sum) => "{method.name} {sum.cost.total}")
    == ["bank 27.00", "wallet 0.50"]
}

test "the typical cost spreads the average fee over the amount" {
  expect total(three_receipts()[..2]).typical_percent(200.0) == 5.0
}

test "no receipts cost nothing" { expect total([]).cost_percent() == 0.0 }
