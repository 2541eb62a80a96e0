import ./fixtures { trial_of }
import ./trial { Entry }

fn amounts_at(address: Str) -> (Int, Int) {
  amounts = selection_at(address).amounts
  (amounts.low(), amounts.high())
}

test "a query has its parts in order, its names in alphabetical order, and nothing more" {
  amounts = Span.between(band_of(100), band_of(499))
  expect query_for(
    Selection { destinations: [:mexico, :kenya], methods: [:cash], amounts },
    Trial(),
  ) == "?to=kenya,mexico&by=cash&amounts=100-499"
  expect query_for(Selection { methods: [:wallet, :bank] }, Trial()) == "?by=bank,wallet"
  expect query_for(Selection { amounts }, Trial()) == "?amounts=100-499"
  expect query_for(Selection {}, Trial()) == ""
}

// These names are in links that people have sent, so renaming a case mustn't change them.
test "choosing every destination and method is written out, so that it opens as it was" {
  expect query_for(Selection { destinations: Destination.all, methods: Method.all }, Trial())
    == "?to=el_salvador,guatemala,india,kenya,mexico,nigeria,philippines,vietnam"
      + "&by=bank,cash,wallet"
}

test "order, repeats, escapes and what's unknown make no difference" {
  address = each(
    "/?to=kenya,mexico",
    "/?to=mexico%2Ckenya%2cmexico",
    "/?to=mexico&x=1&to=,atlantis,kenya,&by=pigeon#customers",
    "/?by=&amounts&to=kenya,mexico,India,indiana,%ff,%&from=india#&to=india",
  )
  expect selection_at(address) == Selection { destinations: [:mexico, :kenya] }
}

test "amounts are widened to whole bars" {
  expect amounts_at("/?amounts=110-450") == (100, 499)
  expect amounts_at("/?amounts=124-125") == (100, 149)
  expect amounts_at("/?amounts=20-20") == (20, 24)
  expect amounts_at("/?amounts=5000-5000") == (4000, 5000)
}

test "anything but two amounts in order means all amounts" {
  text = each(
    "500-100",
    "19-100",
    "100-5001",
    "100",
    "abc",
    "20-99999999999999999999",
    "",
    "-",
    "100-",
    "-100-200",
    "100-200-300",
    "%2B100-200",
    "100.0-200",
    "1e2-200",
    "100%20-200",
    "120-110",
  )
  expect selection_at("/?to=kenya&amounts={text}") == Selection { destinations: [:kenya] }
}

test "a selection's address opens that very selection" (chosen: Selection) {
  expect selection_at("/{query_for(chosen, Trial())}#customers") == Selection {
    destinations: Destination.all.filter(it => chosen.destinations.has(it)),
    methods: Method.all.filter(it => chosen.methods.has(it)),
    amounts: chosen.amounts,
  }
}

test "a mangled address still reads as a selection that has an address of its own" (
  chosen: Selection,
  at: u8,
  junk: Text,
) {
  query = query_for(chosen, Trial())
  cut = Int(at) % (query.size + 1)
  opened = selection_at("/{query[..cut]}{junk}{query[cut..]}")
  expect selection_at("/{query_for(opened, Trial())}") == opened
}

// These names are in links that people have sent, too.
test "a trial follows the selection, in a fixed order, with two decimals and no blanks" {
  everything = trial_of(Field.all.reversed().map(field => (field, "1")))
  expect query_for(Selection {}, everything)
    == "?bank_fee=1.00&bank_markup=1.00&cash_fee=1.00&cash_markup=1.00"
      + "&wallet_fee=1.00&wallet_markup=1.00&cap=1.00"
  expect query_for(Selection { methods: [:cash] }, trial_of([(:cap, "2.5"), (:bank_fee, "0")]))
    == "?by=cash&bank_fee=0.00&cap=2.50"
}

test "a bad value is ignored, and the first of a repeated part counts" {
  bad = "bank_fee=50.01&bank_markup=-1&cash_fee=abc&cash_markup=1.234&wallet_markup=10.01"
  expect trial_at("/?to=kenya&cap=3&cap=9&{bad}") == trial_of([(:cap, "3")])
  expect trial_at("/?cap=26&cap=3&wallet_fee&CAP=1#&bank_fee=1") == Trial()
  expect trial_at("/?cap=%202%2E5") == trial_of([(:cap, "2.5")])
}

test "a trial's address opens that very trial, and neither it nor the selection alters the other" (
  chosen: Selection,
  entries: List<(Field, u16)>,
) {
  var trial = Trial()
  for (field, units) in entries {
    trial.enter(field, Entry.units(Int(units) % (100 * field.most + 1)).text())
  }

  address = "/{query_for(chosen, trial)}#trial"
  expect trial_at(address) == trial
  expect selection_at(address) == selection_at("/{query_for(chosen, Trial())}")
}
