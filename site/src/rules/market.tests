import ./fixtures { april_1, march_31, mexico, small_market }

test "posting a day again replaces its prices, and no others" {
  var prices = small_market()
  prices.post(Board(:mexico, march_31, 1900))
  expect prices.board(:mexico, march_31) == Board(:mexico, march_31, 1900)
  expect prices.board(:mexico, april_1) == mexico(april_1)
  expect prices.board(:kenya, march_31)?.midmarket.units == 13_000
  expect prices.board(:kenya, april_1) is none
}

// There's a letter for each day from April 1: the wallet is (o)pen, (c)losed, or has no board.
fn wallet_closures(calendar: Str) -> List<(Int, Int)> {
  days = List.filled_by(calendar.size, i => Date { ..april_1, day: i + 1 })
  var prices = Market()
  for i, day in days {
    if calendar[i] != '-' { prices.post(mexico(day, has_wallet: calendar[i] == 'o')) }
  }

  prices.closures(:mexico, :wallet, days).map(((first, last)) => (Int(first.day), Int(last.day)))
}

test wallet_closures {
  ""        => []
  "ooo"     => []
  "ccc"     => [(1, 3)]
  "ccococc" => [(1, 2), (4, 4), (6, 7)]
  "oc-co-"  => [(2, 4), (6, 6)]
}
