import ./cost { Fee }
import ./fixtures { march_31, sent, small_market }
import ./market { Board }

fn listed(advice: Advice) -> List<(Method, Usd)> { advice.figures.map(it => (it.method, it.cost)) }

test "the advice is the cheapest method over all, though it isn't cheapest every time" {
  // They cost $9 and $31, where the wallet would have cost $4 and the deposit $18.
  advice = advise([sent(100, :bank), sent(1000, :wallet)], small_market())
  expect listed(advice) == [(:bank, 27), (:cash, 28), (:wallet, 35)]
  expect advice.saving == Saving { method: :bank, sum: 13, missed: 0 }
  expect advice.not_offered.is_empty()
}

test "someone who chose well each time paid less than any one method would have cost" {
  advice = advise([sent(100, :wallet), sent(1000, :bank)], small_market())
  expect listed(advice)[0] == (:bank, 27) and advice.saving is none
}

test "ties go in the order bank, cash, wallet, and a tie with what was paid saves nothing" {
  at_200 = advise([sent(200, :wallet)], small_market())
  expect listed(at_200) == [(:cash, 7), (:wallet, 7), (:bank, 10)] and at_200.saving is none

  at_500 = advise([sent(500, :wallet)], small_market())
  expect listed(at_500) == [(:bank, 13), (:cash, 13), (:wallet, 16)]
  expect at_500.saving == Saving { method: :bank, sum: 3, missed: 0 }
}

test "a method that wasn't on offer for one transfer has no figure, however cheap it was" {
  advice =
    advise([sent(100, :bank, day: march_31), sent(20, :bank), sent(20, :bank)], small_market())
  expect listed(advice) == [(:cash, 11.80), (:bank, 25.40)]
  expect advice.not_offered == [NotOffered { method: :wallet, missed: 1 }]
  expect advice.saving == Saving { method: :cash, sum: 13.60, missed: 0 }
}

test "a method that was closed once is advised for the rest, counting where it was dearer" {
  // The wallet would have saved $5 on each $100, and cost $3 more on the $500.
  receipts = [
    sent(1000, :bank, day: march_31),
    sent(100, :bank),
    sent(100, :bank),
    sent(500, :bank),
  ]
  advice = advise(receipts, small_market())
  expect listed(advice) == [(:cash, 46), (:bank, 49)]
  expect advice.saving == Saving { method: :wallet, sum: 7, missed: 1 }
}

// The advice for $100 sent in cash on each day, at a fair rate and with these fees.
fn saving_with(fees_by_day: [List<(Method, Fee)>]) -> Saving? {
  var prices = Market(), receipts = List<Receipt>()
  for id, fees in fees_by_day {
    day = march_31.plus_days(id) else panic("that's a date")
    var board = Board(:mexico, day, 2000)
    for (method, fee) in fees { board.add(method, fee, 2000) }
    prices.post(board)
    transfer = Transfer {
      id,
      customer_id: 0,
      day,
      destination: :mexico,
      method: :cash,
      amount: 100,
    }

    receipts.push(audit.audit(transfer, prices) else panic("cash is on offer"))
  }

  advise(receipts, prices).saving
}

test "in a tie, a method that was always on offer beats one that comes before it" {
  expect saving_with([[(:bank, 3), (:cash, 5), (:wallet, 4)], [(:cash, 5), (:wallet, 4)]])
    == Saving { method: :wallet, sum: 2, missed: 0 }
  expect saving_with([[(:bank, 2.99), (:cash, 5), (:wallet, 4)], [(:cash, 5), (:wallet, 4)]])
    == Saving { method: :bank, sum: 2.01, missed: 1 }
}

test "in a tie between two that were sometimes closed, it doesn't matter which was closed more" {
  days: List<List<(Method, Fee)>> = [
    [(:bank, 3), (:cash, 5)],
    [(:cash, 5), (:wallet, 4)],
    [(:cash, 5), (:wallet, 4)],
  ]
  expect saving_with(days) == Saving { method: :bank, sum: 2, missed: 2 }
}

test "if no method was on offer every time, there's no figure, but there can be a saving" {
  receipts = [
    sent(100, :bank, day: march_31),
    sent(100, :wallet, day: march_31, destination: :kenya),
  ]
  advice = advise(receipts, small_market())
  expect advice.figures.is_empty() and advice.saving == Saving { method: :cash, sum: 4, missed: 1 }
  expect advice.not_offered.map(it => (it.method, it.missed))
    == [(:bank, 1), (:cash, 1), (:wallet, 1)]
}

test "with no transfers, nothing would have been saved" {
  advice = advise([], small_market())
  expect listed(advice) == [(:bank, 0), (:cash, 0), (:wallet, 0)] and advice.saving is none
}
