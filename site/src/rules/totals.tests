import ./fixtures { march_31, sent }

fn three_receipts() -> List<Receipt> {
  [sent(100, :bank), sent(1000, :bank), sent(150, :wallet, day: march_31, destination: :kenya)]
}

test "pesos and shillings are converted before they're added" {
  sum = total(three_receipts())
  expect sum.count == 3 and sum.sent == 1250 and sum.arrived == 1239
  expect sum.cost.fee == 16.50 and sum.cost.markup == 11 and sum.cost.total == 27.50
  expect sum.lost == 5 and sum.overpaid == 1
  expect sum.unrounded_cost_percent() == 2.2
}

test "each group has only its own receipts" {
  sums = total_by(three_receipts(), it => it.transfer.method)
  expect sums.map((method, sum) => "{method.name} {sum.cost.total}")
    == ["bank 27.00", "wallet 0.50"]
}

test "each customer has their own fees, markup and dollars, however the receipts are mixed" {
  receipts = [
    sent(100, :bank, customer_id: 7),
    sent(300, :wallet, customer_id: 2),
    sent(400, :cash, customer_id: 7),
  ]
  sums = total_by(receipts, it => it.transfer.customer_id)
  expect sums.map((id, sum) => "{id}: {sum.sent} {sum.cost.fee} {sum.cost.markup} {sum.lost}")
    == ["7: 500.00 11.00 9.00 5.00", "2: 300.00 1.00 9.00 1.00"]
}

test "losses are ranked from the largest down, without the groups that lost nothing" {
  receipts = [sent(300, :wallet), sent(400, :cash), sent(100, :bank)]
  ranked = rank_losses(total_by(receipts, it => it.transfer.method))
  expect ranked.map(((method, sum)) => "{method.name} {sum.lost}") == ["bank 5.00", "wallet 1.00"]
}

test "no receipts cost nothing" { expect total([]).unrounded_cost_percent() == 0.0 }
