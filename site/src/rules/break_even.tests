import ./fixtures { april_1, mexico }

fn outline(board: Board, low: Amount = min_amount, high: Amount = money.max_amount) -> Text {
  stretches(board, low, high).map(it => "{it.offer.method.name} {it.from}-{it.to}").join(", ")
}

test "each pair of methods crosses a dollar after it ties" {
  expect break_evens(mexico(april_1)) == [
    BreakEven { amount: 201, winner: :cash, loser: :wallet },
    BreakEven { amount: 351, winner: :bank, loser: :wallet },
    BreakEven { amount: 501, winner: :bank, loser: :cash },
  ]
  expect outline(mexico(april_1)) == "wallet 20-200, cash 201-500, bank 501-5000"
  expect outline(mexico(april_1), low: 300, high: 501) == "cash 300-500, bank 501-501"
}

test "a method that isn't on offer is never the cheapest" {
  board = mexico(april_1, has_wallet: false)
  expect break_evens(board) == [BreakEven { amount: 501, winner: :bank, loser: :cash }]
  expect outline(board) == "cash 20-500, bank 501-5000"
  expect outline(Board(:mexico, april_1, 2000)) == ""
}

test "offers at the same rate never cross" {
  var board = Board(:el_salvador, april_1, 100)
  board.add(:cash, 8, 100)
  board.add(:bank, 5, 100)
  expect break_evens(board).is_empty() and outline(board) == "bank 20-5000"
}

test "the cheapest method changes only at a listed break-even" (
  fees: (u8, u8, u8),
  cuts: (u8, u8, u8),
) {
  var board = Board(:mexico, april_1, 2000)
  board.add(:bank, money.Usd.units(Int(fees.0) * 5), 2010 - Int(cuts.0))
  board.add(:cash, money.Usd.units(Int(fees.1) * 5), 2010 - Int(cuts.1))
  board.add(:wallet, money.Usd.units(Int(fees.2) * 5), 2010 - Int(cuts.2))

  found = stretches(board, 20, 1000)
  for i in 1..found.size {
    (loser, winner) = (found[i - 1].offer.method, found[i].offer.method)
    expect break_evens(board).has(BreakEven { amount: found[i].from, winner, loser })
  }
}
