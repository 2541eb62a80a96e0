import ./bands { band_of }
import ./fixtures { march_31, sent }

fn amounts_in(chosen: Selection) -> List<Int> {
  to_kenya = sent(150, :wallet, day: march_31, destination: :kenya)
  receipts = [
    sent(20, :cash),
    sent(99, :bank),
    sent(100, :wallet),
    to_kenya,
    sent(199, :cash),
    sent(200, :cash),
    sent(5000, :bank),
  ]
  chosen.pick(receipts).map(it => Int(it.transfer.amount))
}

test "with nothing chosen, everything is selected" {
  expect amounts_in(Selection {}) == [20, 99, 100, 150, 199, 200, 5000]
}

test "a span includes both of its ends, whichever was chosen first" {
  amounts = Span.between(band_of(150), band_of(100))
  expect amounts_in(Selection { amounts }) == [100, 150, 199]
}

test "a transfer has to match one choice of each kind" {
  expect amounts_in(Selection { destinations: [:mexico], methods: [:wallet, :bank] })
    == [99, 100, 5000]
}

test "choosing something twice lets it go" {
  var chosen: List<Method> = [:bank]
  toggle(edit chosen, :cash)
  toggle(edit chosen, :bank)
  expect chosen == [:cash]
}
