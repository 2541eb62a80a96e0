import ./fixtures { sent, small_market, trial_of }

test "a customer is judged by the sum of their transfers, and the changes add up to the bank's" {
  real = [
    sent(100, :bank, customer_id: 7),
    sent(100, :wallet, customer_id: 3),
    sent(200, :bank, customer_id: 5),
    sent(300, :wallet, customer_id: 5),
    sent(100, :bank, customer_id: 7),
  ]

  // A deposit costs $2 less, and a wallet $2 more.
  outcome = try_out(trial_of([(:bank_fee, "6"), (:wallet_fee, "3")]), real, small_market())
  expect outcome.bills.map((id, bill) => (id, bill.charged, bill.on_trial))
    == [(7, 18, 14), (3, 4, 6), (5, 20, 20)]
  expect outcome.head_count() == HeadCount { less: 1, more: 1, same: 1 }
  expect (outcome.charged.cost.total, outcome.on_trial.cost.total) == (42, 40)
  expect outcome.bank_gain() == -2
}

test "with no transfers, nothing changes for anyone" {
  outcome = try_out(trial_of([(:cap, "0")]), [], small_market())
  expect outcome.bank_gain() == 0
  expect outcome.head_count() == HeadCount { less: 0, more: 0, same: 0 }
}
