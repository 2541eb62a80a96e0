import random { Rng }
import ../model { Priced }
import ../sample/records { invent_ledger }
import ./cost { Method }
import ./fixtures { april_1, march_31, sent, small_market, trial_of }

fn tried(real: Receipt, entries: [(Field, Str)]) -> Receipt {
  reprice(real.transfer, small_market(), trial_of(entries)) else panic("it was on offer")
}

// The fee and the rate for $1,300 by cash pickup, which was $6.99 at 7.61 GTQ against 7.80.
fn to_guatemala(entries: [(Field, Str)]) -> (Usd, Int) {
  real = Offer { method: :cash, fee: 6.99, rate: Rate { currency: :gtq, units: 761 } }
  offer = offer_on_trial(real, 1300, Rate { currency: :gtq, units: 780 }, trial_of(entries))
  (offer.fee, offer.rate.units)
}

test "a fee and a markup change only their own method, and the rate is rounded up" {
  expect to_guatemala([(:cash_markup, "1.25")]) == (6.99, 771)
  expect to_guatemala([(:cash_fee, "0"), (:cash_markup, "0")]) == (0, 780)
  expect to_guatemala([(:bank_fee, "0"), (:wallet_markup, "0")]) == (6.99, 761)
}

test "a cap applies last, and cuts the fee before it raises the rate" {
  expect to_guatemala([(:cap, "3")]) == (6.99, 761)
  expect to_guatemala([(:cap, "2.5")]) == (0.83, 761)
  expect to_guatemala([(:cap, "2")]) == (0, 765)
  expect to_guatemala([(:cap, "0")]) == (0, 780)
  expect to_guatemala([(:cash_fee, "20"), (:cash_markup, "1.25"), (:cap, "2")]) == (11, 771)
}

test "a limit is rounded down to a cent" {
  expect tried(sent(33, :bank), [(:cap, "2.99")]).cost.total == 0.98
}

test "a transfer that's paid in dollars has no markup" {
  dollar = Rate { currency: :usd, units: 100 }
  real = Offer { method: :bank, fee: 6, rate: dollar }
  expect offer_on_trial(real, 200, dollar, trial_of([(:bank_markup, "10")])) == real
}

test "each alternative is capped too" {
  receipt = tried(sent(100, :bank), [(:cap, "4.5")])
  expect (receipt.cost.total, receipt.cheaper, receipt.lost) == (4.50, some(:wallet), 0.50)
  expect tried(sent(100, :bank), [(:cap, "3")]).lost == 0
}

test "a free wallet is an alternative only once it has opened" {
  free: List<(Field, Str)> = [(:wallet_fee, "0"), (:wallet_markup, "0")]
  expect tried(sent(100, :cash, day: march_31), free).lost == 0
  expect tried(sent(100, :cash, day: april_1), free).lost == 5

  too_early = Transfer { ..sent(100, :wallet).transfer, day: march_31 }
  expect reprice(too_early, small_market(), trial_of(free)) is none
}

test "an empty trial reproduces every receipt of the year" {
  books = invent_ledger()
  for real in books.receipts { expect reprice(real.transfer, books.prices, Trial()) == real }
}

// A third of the fields are blank, and a third are at an end of their range.
fn draw_entry(edit rng: Rng, field: Field) -> Text {
  match rng.below(6) {
    0..=1 => ""
    2 => "0"
    3 => "{field.most}"
    else => Entry.units(rng.below(100 * field.most / (1 + rng.below(8)))).text()
  }
}

test "under random trials, every transfer of the year agrees with the plain model" {
  set_time_limit(3m)
  books = invent_ledger()
  var rng = random.new(1)
  for _ in 0..20 {
    var trial = Trial(), entries = Map<Text, Int>()
    for field in Field.all {
      trial.enter(field, draw_entry(edit rng, field))
      if trial.get(field) is some(entry) { entries[field.name] = entry.units }
    }

    for plain in model.price_all(books, entries: entries) {
      it = reprice(plain.transfer, books.prices, trial) else panic("it was on offer")
      expect (it.cost.fee.units, it.cost.markup.units, it.lost.units, it.cheaper)
        == (plain.fee, plain.markup, plain.lost, plain.cheaper)
    }
  }
}
