// How the page writes numbers and dates.
import time { Date }
import ./rules/bands { Span }
import ./rules/money { Usd }
import ./rules/percentages { Percent }

pub const month_names: List<Text> = [
  "Jan", "Feb", "Mar", "Apr", "May", "Jun", "Jul", "Aug", "Sep", "Oct", "Nov", "Dec",
]

pub fn usd(sum: Usd) -> Text {
  sign = if sum < 0 { "−" } else { "" }
  cents = sum.units.abs()
  "{sign}{dollars(cents / 100)}.{(cents % 100).zero_pad(2)}"
}

pub fn dollars(amount: Int) -> Text { "${amount.with_commas()}" }

pub fn range(amounts: Span) -> Text { "{dollars(amounts.low())} to {dollars(amounts.high())}" }

pub fn percent(share: Percent) -> Text { "{share}%" }

pub fn transfers(count: Int) -> Text {
  "{count.with_commas()} {if count == 1 { "transfer" } else { "transfers" }}"
}

pub fn date(day: Date) -> Text { "{month_names[day.month - 1]} {day.day}" }

expect usd(1234.05) == "$1,234.05"
expect usd(-0.50) == "−$0.50"
expect transfers(1) == "1 transfer" and transfers(1200) == "1,200 transfers"

// Otherwise a fee and a markup that add up might not seem to.
test "a sum of dollars is written without losing a cent or its sign" (cents: i32) {
  written = usd(Usd.units(cents))
  expect Usd.read(written.replace("$", "").replace(",", "").replace("−", "-")) == Usd.units(cents)
}
