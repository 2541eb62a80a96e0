import test_tabs { BrowserTab, css, open_tab }
import ../model
import ../sample/records { invent_ledger }

with test_tabs

test "each method's quote adds up, and the cheapest changes with the amount" {
  tab = open_tab("/")
  expect tab.is_visible("At the midmarket rate, $1 = 16.80 MXN")
  expect tab.texts(css(".quote.by-cash dd"))
    == ["$3.99", "$3.93", "$7.92", "$203.99", "3,294.00 MXN"]
  expect tab.texts(css(".quote .badge")) == ["$3.74 more", "Cheapest", "$0.95 more"]
  tab.type("Dollars to send", "1000")
  expect tab.texts(css(".quote .badge")) == ["Cheapest", "$5.31 more", "$20.07 more"]
}

test "an amount that the bank wouldn't send gets no quote" {
  tab = open_tab("/")
  for typed in ["", "19", "5001", "-200", "99.5", "lots"] {
    tab.type("Dollars to send", typed)
    expect tab.count(css(".quote dd")) == 0
    expect tab.texts(css(".quote.by-cash p")) == ["Enter whole dollars from 20 to 5,000."]
  }
}

test "a method that's suspended has no quote and no line" {
  tab = open_tab("/")
  tab.type("Day", "120")
  expect tab.texts(css(".quote.by-wallet p"))
    == ["Not offered on this day, so it isn’t an alternative."]
  expect tab.texts(css(".quote small"))
    == ["Offered all year", "Offered all year", "Unavailable Apr 20 to May 17"]
  expect tab.count(css("#gaps .curve")) == 2
}

test "a line starts at its extra cost, and lies on the axis where it's cheapest" {
  tab = open_tab("/")
  expect tab.texts(css(".crossing")) == ["$145", "$298", "$531"]
  expect tab.texts(css("#cheapest .up span")).last() == "$15"

  // At $20, a deposit costs $10.157 and a wallet $2.228, and $7.929 is 52.86% of the way up.
  line = tab.attribute(css("#gaps .by-bank"), "d") else ""
  expect line.starts_with("M0.0 47.14L") and line.ends_with("L100.0 100.00")
}

test "clicking the chart tries the amount under the pointer" {
  set_time_limit(120s)
  tab = open_tab("/")
  tab.type("Up to $5,000", "0")
  tab.point_at(css("#gaps"), tab.bounding_box(css("#gaps")).width / 2.0, 30.0)
  tab.pointer_down()
  tab.pointer_up()
  expect tab.value("Dollars to send") == "22"
}

test "a crossing is marked where its lines meet, and methods that aren't chosen fade" {
  tab = open_tab("/")
  expect tab.attribute(css(".crossing", text: "$298"), "style") == "left: 48.92%; bottom: 17.53%;"
  tab.click("Cash pickup")
  expect tab.count(css("#gaps .faint")) == 2 and tab.count(css("#gaps .faint.by-cash")) == 0
}

test "no badge compares a quote with a method that's suspended" {
  tab = open_tab("/")
  tab.type("Dollars to send", "20")
  tab.type("Day", "108")
  expect tab.texts(css(".quote:has(.success) h4")) == ["Mobile wallet"]
  tab.type("Day", "109")
  expect tab.is_visible("Sending to Mexico on Apr 20")
  expect tab.is_visible("Markup at 17.11 MXN") and tab.is_visible("Markup at 16.93 MXN")

  // Against a midmarket of 17.27, a deposit costs $9.99 + $0.19, and cash costs $3.99 + $0.39.
  expect tab.texts(css(".quote .badge")) == ["$5.80 more", "Cheapest"]
}

fn check_quotes(tab: BrowserTab, board: Board, amount: Int) {
  expect tab.count(css(".quote .badge")) == board.offers.size
  costs = board.offers.map(offer => model.cost_cents(board, offer, amount))
  least = costs.min() else panic("some method is always open")
  for i, offer in board.offers {
    card = ".quote.by-{offer.method.name}"
    badge = if costs[i] == least {
      "Cheapest"
    } else {
      "{model.write_cents(costs[i] - least)} more"
    }

    expect tab.texts(css("{card} .badge")) == [badge]

    fee = offer.fee.units
    cents = [fee, model.markup_cents(board, offer, amount), costs[i], 100 * amount + fee]
    expect tab.texts(css("{card} dd"))[..4] == cents.map(it => model.write_cents(it))
  }
}

test "each destination is quoted from its own prices for the chosen day" {
  set_time_limit(120s)
  prices = invent_ledger().prices
  tab = open_tab("/")
  tab.type("Dollars to send", "75")

  // Each closure in the sample covers one of these days.
  for day in [70, 120, 240] {
    tab.type("Day", "{day}")
    for destination in Destination.all {
      tab.click(css("#strip-{destination.name}"))
      check_quotes(tab, prices.board(destination, days[day]) else panic("there are no prices"), 75)
    }
  }
}

test "each destination lists its own closures" {
  tab = open_tab("/")
  var closed = List<Text>()
  for destination in Destination.all {
    tab.click(css("#strip-{destination.name}"))
    for i, note in tab.texts(css(".quote small")) {
      if note != "Offered all year" {
        closed.push("{destination.label} {Method.all[i].name}: {note}")
      }
    }
  }

  expect closed == [
    "Mexico wallet: Unavailable Apr 20 to May 17",
    "Guatemala wallet: Unavailable Jan 1 to May 31",
    "El Salvador wallet: Unavailable Jan 1 to Dec 31",
    "Philippines wallet: Unavailable Mar 9 to Mar 22",
    "India wallet: Unavailable Jan 1 to Dec 31",
    "Vietnam wallet: Unavailable Jan 1 to Sep 30",
    "Nigeria cash: Unavailable Aug 1 to Oct 15",
  ]
}

test "selecting the typed amount doesn't replace it, though the mouse is let go over the chart" {
  set_time_limit(120s)
  tab = open_tab("/")
  tab.type("Dollars to send", "1234")
  tab.point_at("Dollars to send", 80.0, 10.0)
  tab.pointer_down()
  tab.point_at(css("#gaps"), 60.0, 180.0)
  tab.pointer_up()
  expect tab.value("Dollars to send") == "1234"
}
