import ./fixtures { april_1, march_31, mexico, small_market }

test "posting a day again replaces its prices, and no others" {
  var prices = small_market()
  prices.post(Board(:mexico, march_31, 1900))
  expect prices.board(:mexico, march_31) == Board(:mexico, march_31, 1900)
  expect prices.board(:mexico, april_1) == mexico(april_1)
  expect prices.board(:kenya, march_31)?.midmarket.units == 13_000
  expect prices.board(:kenya, april_1) is none
}

// There's a letter for each day from April 1: the wallet is (o)pen, (c)losed, or has no board.
fn wallet_closures(calendar: Str) -> List<(Int, Int)> {
  days = List.filled_by(calendar.size, i => Date { ..april_1, day: i + 1 })
  var prices = Market()
  for i, day in days {
    if calendar[i] != '-' { prices.post(mexico(day, has_wallet: calendar[i] == 'o')) }
  }

  prices.closures(:mexico, :wallet, days).map(((first, last)) => (Int(first.day), Int(last.day)))
}

test wallet_closures {
  ""        => []
  "ooo"     => []
  "ccc"     => [(1, 3)]
  "ccococc" => [(1, 2), (4, 4), (6, 7)]
  "oc-co-"  => [(2, 4), (6, 6)]
}

test "a quote is compared only with the methods on its own board" {
  quote = mexico(april_1).quote(:bank, 100) else panic("a deposit is on offer")
  expect (quote.cost.total, quote.paid, quote.extra) == (9, 108, some(5))
  expect quote.received.label() == "1,980.00 MXN"

  no_wallet = mexico(march_31, has_wallet: false)
  expect no_wallet.quote(:wallet, 100) is none
  expect extra_cost(no_wallet, :bank, 100) == 4 and extra_cost(no_wallet, :cash, 100) is none
}

test "methods that tie are both the cheapest, and a cent more is not" {
  expect extra_cost(mexico(april_1), each(Method.cash, Method.wallet), 200) is none
  expect extra_cost(mexico(april_1), :wallet, 201) == 0.01
}

fn extra_cost(board: Board, method: Method, amount: Amount) -> Usd? {
  (board.quote(method, amount) else panic("that method is on offer")).extra
}

// The proofs take this table on trust, and a slip in it could put two countries' money in one sum.
test "each destination pays out in its own currency" {
  expect Destination.all.map(it => "{it.name} {Board(it, april_1, 1234).midmarket.label()}") == [
    "mexico 12.34 MXN", "guatemala 12.34 GTQ", "el_salvador 12.34 USD", "philippines 12.34 PHP",
    "india 12.34 INR", "vietnam 1,234 VND", "nigeria 12.34 NGN", "kenya 12.34 KES",
  ]
}
