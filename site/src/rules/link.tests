fn amounts_at(address: Str) -> (Int, Int) {
  amounts = selection_at(address).amounts
  (amounts.low(), amounts.high())
}

test "a query has its parts in order, its names in alphabetical order, and nothing more" {
  amounts = Span.between(band_of(100), band_of(499))
  expect query_for(Selection { destinations: [:mexico, :kenya], methods: [:cash], amounts })
    == "?to=kenya,mexico&by=cash&amounts=100-499"
  expect query_for(Selection { methods: [:wallet, :bank] }) == "?by=bank,wallet"
  expect query_for(Selection { amounts }) == "?amounts=100-499"
  expect query_for(Selection {}) == ""
}

// These names are in links that people have sent, so renaming a case mustn't change them.
test "choosing every destination and method is written out, so that it opens as it was" {
  expect query_for(Selection { destinations: Destination.all, methods: Method.all })
    == "?to=el_salvador,guatemala,india,kenya,mexico,nigeria,philippines,vietnam"
      + "&by=bank,cash,wallet"
}

test "order, repeats, escapes and what's unknown make no difference" {
  address = each(
    "/?to=kenya,mexico",
    "/?to=mexico%2Ckenya%2cmexico",
    "/?to=mexico&x=1&to=,atlantis,kenya,&by=pigeon#customers",
    "/?by=&amounts&to=kenya,mexico,India,indiana,%ff,%&from=india#&to=india",
  )
  expect selection_at(address) == Selection { destinations: [:mexico, :kenya] }
}

test "amounts are widened to whole bars" {
  expect amounts_at("/?amounts=110-450") == (100, 499)
  expect amounts_at("/?amounts=124-125") == (100, 149)
  expect amounts_at("/?amounts=20-20") == (20, 24)
  expect amounts_at("/?amounts=5000-5000") == (4000, 5000)
}

test "anything but two amounts in order means all amounts" {
  text = each(
    "500-100",
    "19-100",
    "100-5001",
    "100",
    "abc",
    "20-99999999999999999999",
    "",
    "-",
    "100-",
    "-100-200",
    "100-200-300",
    "%2B100-200",
    "100.0-200",
    "1e2-200",
    "100%20-200",
    "120-110",
  )
  expect selection_at("/?to=kenya&amounts={text}") == Selection { destinations: [:kenya] }
}

test "a selection's address opens that very selection" (chosen: Selection) {
  expect selection_at("/{query_for(chosen)}#customers") == Selection {
    destinations: Destination.all.filter(it => chosen.destinations.has(it)),
    methods: Method.all.filter(it => chosen.methods.has(it)),
    amounts: chosen.amounts,
  }
}

test "a mangled address still reads as a selection that has an address of its own" (
  chosen: Selection,
  at: u8,
  junk: Text,
) {
  query = query_for(chosen)
  cut = Int(at) % (query.size + 1)
  opened = selection_at("/{query[..cut]}{junk}{query[cut..]}")
  expect selection_at("/{query_for(opened)}") == opened
}
