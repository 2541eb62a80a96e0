// What the bank offered, for each destination on each day.
import time { Date }
import ./cost { Cost, Method, Offer }
import ./money { Amount, Currency, Money, Rate, Usd }

pub table Destination | label: Str    | place: Str        | flag: Str | currency: Currency {
  mexico              | "Mexico"      | "Mexico"          | "🇲🇽"      | :mxn
  guatemala           | "Guatemala"   | "Guatemala"       | "🇬🇹"      | :gtq
  el_salvador         | "El Salvador" | "El Salvador"     | "🇸🇻"      | :usd
  philippines         | "Philippines" | "the Philippines" | "🇵🇭"      | :php
  india               | "India"       | "India"           | "🇮🇳"      | :inr
  vietnam             | "Vietnam"     | "Vietnam"         | "🇻🇳"      | :vnd
  nigeria             | "Nigeria"     | "Nigeria"         | "🇳🇬"      | :ngn
  kenya               | "Kenya"       | "Kenya"           | "🇰🇪"      | :kes
}

// One day's prices for one destination. A method was available only if it has an offer here.
pub type Board {
  pub readonly destination: Destination,
  pub readonly day: Date,
  pub readonly midmarket: Rate,
  pub readonly offers: List<Offer>,
}
  claim @midmarket.currency == @destination.currency
  claim every offer in @offers { offer.rate.currency == @midmarket.currency }
  claim every later in 0..@offers.size {
    every earlier in 0..later { @offers[earlier].method != @offers[later].method }
  }

pub fn Board.new(destination: Destination, day: Date, midmarket: money.UnitsPerDollar) -> Board {
  claim result.destination == destination and result.day == day
  claim result.midmarket.units == midmarket and result.offers.is_empty()

  Board {
    destination,
    day,
    midmarket: Rate { currency: destination.currency, units: midmarket },
    offers: [],
  }
}

pub fn Board.add(edit self, method: Method, fee: cost.Fee, rate: money.UnitsPerDollar) {
  require @offers.all(offer => offer.method != method)
  claim @offers == old @offers + [Offer { method, fee, rate: Rate { ..@midmarket, units: rate } }]
  claim (@destination, @day, @midmarket) == old (@destination, @day, @midmarket)

  @offers.push(Offer { method, fee, rate: Rate { currency: @midmarket.currency, units: rate } })
}

pub fn Board.offer(self, method: Method) -> Offer? {
  claim (result is not none) == @offers.any(offer => offer.method == method)
  claim if result is some(offer) { offer.method == method and @offers.has(offer) }

  @offers.first_where(offer => offer.method == method)
}

// All that the page says about sending one amount by one method.
pub type Quote {
  pub readonly rate: Rate,
  pub readonly cost: Cost,
  pub readonly paid: Usd,
  pub readonly received: Money,
  // How much more this costs than the cheapest method, or none if no method is cheaper.
  pub readonly extra: Usd?,
}

// What it would have cost to send this amount, or none if the method wasn't available.
pub fn Board.quote(self, method: Method, amount: Amount) -> Quote? {
  claim (result is not none) == @offers.any(offer => offer.method == method)
  claim if result is some(quote) {
    any offer in @offers {
      offer.method == method
        and quote.rate == offer.rate
        and quote.cost == offer.cost(amount, @midmarket)
        and quote.paid == Usd(amount) + offer.fee
        and quote.received == offer.rate.convert(amount)
    }
  }

  // Every cent that the sender would pay either arrives or is shown as a cost.
  claim if result is some(quote) {
    quote.paid == quote.received.to_usd(@midmarket) + quote.cost.total
  }

  // A method is called the cheapest just when nothing on this board costs less.
  claim if result is some(quote) {
    (quote.extra is none)
      == every other in @offers { other.cost(amount, @midmarket).total >= quote.cost.total }
  }

  // An offer on this board would save just the extra cost, and none would save more.
  claim if result is some(quote) and quote.extra is some(extra) {
    (any other in @offers {
      other.cost(amount, @midmarket).total + extra == quote.cost.total
    })
      and every other in @offers {
        other.cost(amount, @midmarket).total + extra >= quote.cost.total
      }
  }

  offer = try @offer(method)
  price = offer.cost(amount, @midmarket)
  best = try @offers.min_by(other => other.cost(amount, @midmarket).total)
  extra = price.total - best.cost(amount, @midmarket).total
  Quote {
    rate: offer.rate,
    cost: price,
    paid: Usd(amount) + offer.fee,
    received: offer.rate.convert(amount),
    extra: if extra > 0 { some(extra) } else { none },
  }
}

pub type Market { boards: Map<(Destination, Date), Board> }
  claim every place_and_day, board in @boards { place_and_day == (board.destination, board.day) }

pub fn Market.new() -> Market {
  claim every destination: Destination {
    every day: Date { result.board(destination, day) is none }
  }

  Market { boards: Map() }
}

pub fn Market.post(edit self, board: Board) {
  claim @board(board.destination, board.day) == board

  // Posting never opens, closes or reprices a method on another day or for another destination.
  claim every destination: Destination {
    every day: Date {
      if destination != board.destination or day != board.day {
        @board(destination, day) == old @board(destination, day)
      }
    }
  }

  @boards[(board.destination, board.day)] = board
}

pub fn Market.board(self, destination: Destination, day: Date) -> read Board? {
  claim if result is some(board) { board.destination == destination and board.day == day }

  @boards.get((destination, day))
}

// The first and last day of each run of these days on which a method wasn't on offer.
pub fn Market.closures(
  self,
  destination: Destination,
  method: Method,
  days: [Date],
) -> List<(Date, Date)> {
  proved require is_ascending(days)
  claim every day in days {
    is_in_run(day, result) == not @has_offer(destination, method, day)
  }

  claim every run in result { days.has(run.0) and days.has(run.1) and run.0 <= run.1 }
  claim every i in 1..result.size { result[i - 1].1 < result[i].0 }

  // One closure is never listed as two, since the method was on offer the day before each run.
  claim every run in result { @has_offer_before(destination, method, run.0, days) }

  var runs = List<(Date, Date)>(), was_closed = false
  for at, day in days {
    invariant was_closed == (at > 0 and not @has_offer(destination, method, days[at - 1]))
    invariant if was_closed { runs.size > 0 and runs[runs.size - 1].1 == days[at - 1] }
    invariant every run in runs { at > 0 and run.1 <= days[at - 1] }
    invariant every run in runs { days.has(run.0) and days.has(run.1) and run.0 <= run.1 }
    invariant every i in 1..runs.size { runs[i - 1].1 < runs[i].0 }
    invariant every run in runs { @has_offer_before(destination, method, run.0, days) }
    invariant every i in 0..at {
      is_in_run(days[i], runs) == not @has_offer(destination, method, days[i])
    }

    is_closed = @board(destination, day)?.offer(method) is none
    if is_closed and not was_closed { runs.push((day, day)) }
    if is_closed { runs[runs.size - 1].1 = day }
    was_closed = is_closed
  }

  runs
}

spec fn Market.has_offer(self, destination: Destination, method: Method, day: Date) -> Bool {
  @board(destination, day) is some(board) and board.offers.any(offer => offer.method == method)
}

spec fn is_in_run(day: Date, runs: [(Date, Date)]) -> Bool {
  any run in runs { run.0 <= day <= run.1 }
}

spec fn Market.has_offer_before(
  self,
  destination: Destination,
  method: Method,
  day: Date,
  days: [Date],
) -> Bool {
  every i in 1..days.size {
    if days[i] == day { @has_offer(destination, method, days[i - 1]) }
  }
}

spec fn is_ascending(days: [Date]) -> Bool {
  every later in 0..days.size {
    every earlier in 0..later { days[earlier] < days[later] }
  }
}
