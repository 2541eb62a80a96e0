import ./fixtures { april_1, mexico }

fn outline(board: Board, low: Amount = min_amount, high: Amount = money.max_amount) -> Text {
  stretches(board, low, high).map(it => "{it.offer.method.name} {it.from}-{it.to}").join(", ")
}

test "each pair of methods crosses a dollar after it ties" {
  expect break_evens(mexico(april_1)) == [
    BreakEven { amount: 201, winner: :cash, loser: :wallet },
    BreakEven { amount: 351, winner: :bank, loser: :wallet },
    BreakEven { amount: 501, winner: :bank, loser: :cash },
  ]
  expect outline(mexico(april_1)) == "wallet 20-200, cash 201-500, bank 501-5000"
  expect outline(mexico(april_1), low: 300, high: 501) == "cash 300-500, bank 501-501"
}

test "a method that isn't on offer is never the cheapest" {
  board = mexico(april_1, has_wallet: false)
  expect break_evens(board) == [BreakEven { amount: 501, winner: :bank, loser: :cash }]
  expect outline(board) == "cash 20-500, bank 501-5000"
  expect outline(Board(:mexico, april_1, 2000)) == ""
}

test "offers at the same rate never cross" {
  var board = Board(:el_salvador, april_1, 100)
  board.add(:cash, 8, 100)
  board.add(:bank, 5, 100)
  expect break_evens(board).is_empty() and outline(board) == "bank 20-5000"
}

// Cash has no fee, and keeps back a cent of each dollar.
fn crossings_with_cash(bank_fee: cost.Fee) -> List<Int> {
  var board = Board(:mexico, april_1, 2000)
  board.add(:bank, bank_fee, 2000)
  board.add(:cash, 0, 1980)
  break_evens(board).map(crossing => Int(crossing.amount))
}

// A crossing is listed only if there's an amount that can be sent on each side of it.
test crossings_with_cash {
  0.19  => []
  0.20  => [21]
  49.99 => [5000]
  50.00 => []
}

test "three methods that tie at one amount have three crossings there" {
  var board = Board(:mexico, april_1, 2000)
  board.add(:bank, 3, 1980)
  board.add(:cash, 2, 1960)
  board.add(:wallet, 1, 1940)
  expect break_evens(board) == [
    BreakEven { amount: 101, winner: :bank, loser: :cash },
    BreakEven { amount: 101, winner: :bank, loser: :wallet },
    BreakEven { amount: 101, winner: :cash, loser: :wallet },
  ]
  expect outline(board) == "wallet 20-100, bank 101-5000"
}

test "the cheapest method changes only at a listed break-even" (
  fees: (u8, u8, u8),
  cuts: (u8, u8, u8),
) {
  var board = Board(:mexico, april_1, 2000)
  board.add(:bank, money.Usd.units(Int(fees.0) * 5), 2010 - Int(cuts.0))
  board.add(:cash, money.Usd.units(Int(fees.1) * 5), 2010 - Int(cuts.1))
  board.add(:wallet, money.Usd.units(Int(fees.2) * 5), 2010 - Int(cuts.2))

  found = stretches(board, 20, 1000)

  // The page keys a strip's segments by method.
  expect Set.of(found.map(stretch => stretch.offer.method)).size == found.size
  for i in 1..found.size {
    (loser, winner) = (found[i - 1].offer.method, found[i].offer.method)
    expect break_evens(board).has(BreakEven { amount: found[i].from, winner, loser })
  }
}
