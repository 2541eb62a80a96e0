import ./fixtures { march_31, sent, small_market }

fn listed(advice: Advice) -> List<(Method, Usd)> { advice.figures.map(it => (it.method, it.cost)) }

test "the advice is the cheapest method over all, though it isn't cheapest every time" {
  // They cost $9 and $31, where the wallet would have cost $4 and the deposit $18.
  advice = advise([sent(100, :bank), sent(1000, :wallet)], small_market())
  expect listed(advice) == [(:bank, 27), (:cash, 28), (:wallet, 35)]
  expect advice.saving == Saving { method: :bank, sum: 13 }
  expect advice.ruled_out.is_empty()
}

test "someone who chose well each time paid less than any one method would have cost" {
  advice = advise([sent(100, :wallet), sent(1000, :bank)], small_market())
  expect listed(advice)[0] == (:bank, 27) and advice.saving is none
}

test "ties go in the order bank, cash, wallet, and a tie with what was paid saves nothing" {
  at_200 = advise([sent(200, :wallet)], small_market())
  expect listed(at_200) == [(:cash, 7), (:wallet, 7), (:bank, 10)] and at_200.saving is none

  at_500 = advise([sent(500, :wallet)], small_market())
  expect listed(at_500) == [(:bank, 13), (:cash, 13), (:wallet, 16)]
  expect at_500.saving == Saving { method: :bank, sum: 3 }
}

test "a method that wasn't on offer for one transfer has no figure, however cheap it was" {
  advice =
    advise([sent(100, :bank, day: march_31), sent(20, :bank), sent(20, :bank)], small_market())
  expect listed(advice) == [(:cash, 11.80), (:bank, 25.40)]
  expect advice.ruled_out == [RuledOut { method: :wallet, missed: 1 }]
  expect advice.saving == Saving { method: :cash, sum: 13.60 }
}

test "if no method was on offer every time, there's no figure and no saving" {
  receipts = [
    sent(100, :bank, day: march_31),
    sent(100, :wallet, day: march_31, destination: :kenya),
  ]
  advice = advise(receipts, small_market())
  expect advice.figures.is_empty() and advice.saving is none
  expect advice.ruled_out.map(it => (it.method, it.missed))
    == [(:bank, 1), (:cash, 1), (:wallet, 1)]
}

test "with no transfers, nothing would have been saved" {
  advice = advise([], small_market())
  expect listed(advice) == [(:bank, 0), (:cash, 0), (:wallet, 0)] and advice.saving is none
}
