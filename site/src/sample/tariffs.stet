// Invents a year of prices. None of these are a real bank's.
import random { Rng }
import time { Date }
import ../rules/cost { Fee, Method }
import ../rules/market { Board, Destination, Market }
import ../rules/money { UnitsPerDollar }

pub const year = 2026
pub const days = on(1, 1).through(on(12, 31))

// The markup is a percentage of the midmarket rate.
data Tariff { fee: Fee, markup: F64 }

table tariff(destination: Destination, method: Method) -> Tariff? {
  :mexico      | :bank   => Tariff { fee: 9.99, markup: 0.9 }
  :mexico      | :cash   => Tariff { fee: 3.99, markup: 2.1 }
  :mexico      | :wallet => Tariff { fee: 1.49, markup: 3.6 }
  :guatemala   | :bank   => Tariff { fee: 11.00, markup: 1.2 }
  :guatemala   | :cash   => Tariff { fee: 6.99, markup: 2.6 }
  :guatemala   | :wallet => Tariff { fee: 1.99, markup: 3.4 }
  :el_salvador | :bank   => Tariff { fee: 6.00, markup: 0.0 }
  :el_salvador | :cash   => Tariff { fee: 8.50, markup: 0.0 }
  :el_salvador | :wallet => none
  :philippines | :bank   => Tariff { fee: 6.99, markup: 1.1 }
  :philippines | :cash   => Tariff { fee: 4.99, markup: 2.9 }
  :philippines | :wallet => Tariff { fee: 0.00, markup: 3.2 }
  :india       | :bank   => Tariff { fee: 5.99, markup: 0.7 }
  :india       | :cash   => Tariff { fee: 3.49, markup: 2.4 }
  :india       | :wallet => none
  :vietnam     | :bank   => Tariff { fee: 12.00, markup: 1.3 }
  :vietnam     | :cash   => Tariff { fee: 4.50, markup: 2.3 }
  :vietnam     | :wallet => Tariff { fee: 1.99, markup: 3.5 }
  :nigeria     | :bank   => Tariff { fee: 7.99, markup: 3.1 }
  :nigeria     | :cash   => Tariff { fee: 5.99, markup: 5.6 }
  :nigeria     | :wallet => Tariff { fee: 0.00, markup: 6.2 }
  :kenya       | :bank   => Tariff { fee: 14.00, markup: 1.5 }
  :kenya       | :cash   => Tariff { fee: 6.50, markup: 3.8 }
  :kenya       | :wallet => Tariff { fee: 0.99, markup: 2.7 }
}

// The midmarket rate as the year begins, in the currency's smallest units.
table opening_rate(destination: Destination) -> F64 {
  :mexico      => 1820.0
  :guatemala   => 770.0
  :el_salvador => 100.0
  :philippines => 5840.0
  :india       => 8830.0
  :vietnam     => 26_150.0
  :nigeria     => 148_000.0
  :kenya       => 12_920.0
}

// Some methods open during the year, and others are suspended for a while.
fn is_closed(destination: Destination, method: Method, day: Date) -> Bool {
  match (destination, method) {
    (:guatemala, :wallet) => day < on(6, 1)
    (:vietnam, :wallet) => day < on(10, 1)
    (:mexico, :wallet) => on(4, 20) <= day <= on(5, 17)
    (:philippines, :wallet) => on(3, 9) <= day <= on(3, 22)
    (:nigeria, :cash) => on(8, 1) <= day <= on(10, 15)
    else => false
  }
}

fn on(month: Int, day: Int) -> Date { Date.of(year, month, day) else panic("that isn't a date") }

pub fn invent_prices(edit rng: Rng) -> Market {
  var prices = Market()
  for destination in Destination.all {
    var midmarket = opening_rate(destination)
    for day in days {
      if destination.currency != :usd { midmarket *= wobble(edit rng, 0.007) }
      prices.post(invent_board(edit rng, destination, day, midmarket))
    }
  }

  prices
}

fn invent_board(edit rng: Rng, destination: Destination, day: Date, midmarket: F64) -> Board {
  var board = Board(destination, day, rounded(midmarket))
  for method in Method.all {
    usual = tariff(destination, method) else continue
    if is_closed(destination, method, day) { continue }
    markup = usual.markup * wobble(edit rng, 0.06)

    // allow(slow-guard): A board has at most three offers to check.
    board.add(method, usual.fee, rounded(midmarket * (1.0 - markup / 100.0)))
  }

  board
}

// A factor that's within `spread` of 1.
pub fn wobble(edit rng: Rng, spread: F64) -> F64 { 1.0 + spread * (2.0 * rng.float() - 1.0) }

fn rounded(rate: F64) -> UnitsPerDollar {
  rate.round().to_int(1, 1_000_000_000) else panic("a rate can't drift that far in a year")
}
