// How the page writes numbers, dates and selections.
import time { Date }
import ./rules/bands { Span, all_amounts }
import ./rules/cost { Method }
import ./rules/market { Destination }
import ./rules/money { Usd }
import ./rules/percentages { Percent }
import ./rules/selection { Selection }

pub const month_names: List<Text> = [
  "Jan", "Feb", "Mar", "Apr", "May", "Jun", "Jul", "Aug", "Sep", "Oct", "Nov", "Dec",
]

pub fn usd(sum: Usd) -> Text {
  sign = if sum < 0 { "−" } else { "" }
  cents = sum.units.abs()
  "{sign}{dollars(cents / 100)}.{(cents % 100).zero_pad(2)}"
}

pub fn dollars(amount: Int) -> Text { "${amount.with_commas()}" }

pub fn range(amounts: Span) -> Text { "{dollars(amounts.low())} to {dollars(amounts.high())}" }

pub fn percent(share: Percent) -> Text { "{share}%" }

pub fn transfers(count: Int) -> Text {
  "{count.with_commas()} {if count == 1 { "transfer" } else { "transfers" }}"
}

pub fn date(day: Date) -> Text { "{month_names[day.month - 1]} {day.day}" }

// This leaves out each kind of choice that wasn't made.
pub fn selection(chosen: Selection) -> Text {
  methods = chosen.methods.map(method => "{method.noun}")
  [
    destinations(chosen.destinations),
    if methods.size == Method.all.size { "all methods" } else { methods.join(", ") },
    if chosen.amounts == all_amounts { "" } else { range(chosen.amounts) },
  ]
    .filter(part => not part.is_empty())
    .join(" · ")
}

// Naming whichever are fewer, the chosen or the rest, keeps this short.
fn destinations(chosen: [Destination]) -> Text {
  others = Destination.all.filter(it => not chosen.has(it))
  if others.is_empty() { return "All destinations" }
  if others.size < chosen.size { "All but {labels(others)}" } else { labels(chosen) }
}

fn labels(places: [Destination]) -> Text { places.map(it => "{it.label}").sorted().join(", ") }

expect selection(Selection { methods: [:bank, :wallet] }) == "bank deposit, mobile wallet"

expect selection(Selection { destinations: Destination.all[..5] })
  == "All but Kenya, Nigeria, Vietnam"

expect selection(Selection { destinations: Destination.all, methods: Method.all })
  == "All destinations · all methods"

expect usd(1234.05) == "$1,234.05"
expect usd(-0.50) == "−$0.50"
expect transfers(1) == "1 transfer" and transfers(1200) == "1,200 transfers"

// Otherwise a fee and a markup that add up might not seem to.
test "a sum of dollars is written without losing a cent or its sign" (cents: i32) {
  written = usd(Usd.units(cents))
  expect Usd.read(written.replace("$", "").replace(",", "").replace("−", "-")) == Usd.units(cents)
}
