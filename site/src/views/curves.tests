import test_tabs { BrowserTab, css, open_tab }
import ../rules/market { Destination }

with test_tabs

fn path_of(tab: BrowserTab, mark: Str) -> Text {
  tab.attribute(css("#curves {mark}"), "d") else panic("that isn't a path")
}

test "the curves follow the selection, and the switch takes the markup out" {
  tab = open_tab("/")
  expect tab.texts(css(".readout b")) == ["At $200", "5.5%", "5.0%", "3.9%"]
  expect tab.texts(css("#curves .finding b")) == ["80.7%"]
  expect tab.is_visible("Off the top of the chart: 13 transfers.")
  tab.click("Count the hidden markup")
  expect tab.texts(css(".readout b")) == ["At $200", "4.3%", "2.8%", "0.3%"]
  expect tab.texts(css("#curves .finding b")) == ["39.0%"]
  tab.click("India")
  expect tab.texts(css(".readout b")) == ["At $200", "3.0%", "1.7%"]
  expect tab.count(css("#curves .curve")) == 2
}

test "the chart zooms to the brush, and draws each dot and curve where it belongs" {
  tab = open_tab("/")
  tab.click("India")
  tab.type("From $20", "17")
  expect tab.texts(css("#curves .across span"))
    == ["$1,000", "$1,500", "$2,000", "$3,000", "$5,000"]
  expect tab.texts(css("#curves .up span")).last() == "4%"
  expect path_of(tab, ".dots.by-cash").bytes.count(c => c == 'M') == 17
  expect path_of(tab, ".dots.by-cash").starts_with("M5.9 30.18h0")
  expect path_of(tab, ".curve.by-cash").starts_with("M0.0 32.09L")
  expect path_of(tab, ".curve.by-cash").ends_with("L100.0 39.07")
}

test "the readout follows the pointer" {
  set_time_limit(120s)
  tab = open_tab("/")
  area = css("#curves .area")
  tab.point_at(area, tab.bounding_box(area).width / 2.0, 30.0)
  expect tab.texts(css(".readout b")) == ["At $316", "3.9%", "4.0%", "3.8%"]
}

test "the readout can be moved with the keyboard" {
  tab = open_tab("/")
  tab.type("Compare at", "316")
  tab.press("enter")
  expect tab.texts(css(".readout b")) == ["At $316", "3.9%", "4.0%", "3.8%"]
}

test "wherever the pointer takes the readout, typing that amount does too" {
  set_time_limit(120s)
  tab = open_tab("/")
  area = css("#curves .area")
  width = tab.bounding_box(area).width
  for last_band in ["23", "5"] {
    tab.type("Up to $5,000", last_band)
    var readouts = List<List<Text>>()
    for tenths in 0..=10 {
      tab.point_at(area, (width - 1.0) * F64(tenths) / 10.0 + 0.5, 30.0)
      readouts.push(tab.texts(css(".readout b")))
    }

    for readout in readouts {
      tab.type("Compare at", readout[0].replace("At $", ""))
      tab.press("enter")
      expect tab.texts(css(".readout b")) == readout
    }
  }
}

test "the readout rounds a half up" {
  tab = open_tab("/")
  tab.click("El Salvador")
  tab.type("Compare at", "1000")
  tab.press("enter")

  // Cash costs $8.50 there, which is 0.85%.
  expect tab.texts(css(".readout b")) == ["At $1,000", "0.6%", "0.9%"]
}

test "the page warns that the lowest curve may not be the cheapest choice" {
  tab = open_tab("/")
  for choice in ["El Salvador", "Nigeria"] { tab.click(choice) }

  // Cash has the lowest curve, though a deposit is cheaper in each country.
  expect tab.texts(css(".readout b")) == ["At $200", "5.8%", "5.1%", "6.2%"]
  for place in ["el_salvador", "nigeria"] {
    tab.click(css("#strip-{place}"))
    totals = tab.texts(css(".quote dd.sum")).filter_map(total => total[1..].to_float())
    expect totals[0] < totals[1]
  }

  expect tab.has_text(css("#curves"), "the lowest curve isn’t always the cheapest choice")
}

test "the curves aren't said to count the markup once it's turned off" {
  tab = open_tab("/")
  expect tab.has_text(css("#curves .heading"), "average fee and markup to each amount")
  tab.click("Count the hidden markup")
  expect tab.has_text(css("#curves .heading"), "average fee to each amount")
}

test "each destination by itself has bold dots, and the whole year has fine ones" {
  set_time_limit(120s)
  tab = open_tab("/")
  for destination in Destination.all {
    expect tab.count(css("#curves .dots.bold")) == 0
    tab.click(destination.label)
    expect tab.count(css("#curves .dots.bold")) == 3
    tab.click("Show all")
  }
}

test "the switch changes the readout and the sentence, but not the axis or the trial's figures" {
  tab = open_tab("/?to=nigeria,philippines&amounts=50-499")
  last_row = css(".figures tbody tr:last-child")
  expect tab.is_visible("803 transfers")
  tab.type("Compare at", "75")
  tab.press("enter")
  expect tab.texts(css(".readout b")) == ["At $75", "11.5%", "10.5%", "3.8%"]
  expect tab.has_text(css(".finding"), "96.0% of these transfers cost more than 3% of the amount.")
  expect tab.texts(css("#curves .up span")) == ["0%", "5%", "10%", "15%", "20%"]
  expect tab.texts(last_row) == ["Transfers over 3% 96.0% 96.0%"]

  tab.click("Count the hidden markup")
  expect tab.texts(css(".readout b")) == ["At $75", "9.8%", "7.0%", "0.0%"]
  expect tab.texts(css(".finding b")) == ["31.5%"]
  expect tab.has_text(css(".finding"), "more than 3% of the amount in fees alone.")
  expect tab.texts(css("#curves .up span")) == ["0%", "5%", "10%", "15%", "20%"]
  expect tab.texts(last_row) == ["Transfers over 3% 96.0% 96.0%"]
}

// Five of the nine cost more. Juma Odhiambo's $410 cost $12.30.
test "a transfer that costs just 3% isn't over it, on the curves or in the trial" {
  tab = open_tab("/?to=kenya&by=wallet&amounts=400-499")
  expect tab.is_visible("9 transfers") and tab.texts(css(".finding b")) == ["55.6%"]
  expect tab.texts(css(".figures tbody tr:last-child")) == ["Transfers over 3% 55.6% 55.6%"]
  tab.click("Count the hidden markup")
  expect tab.texts(css(".finding b")) == ["0.0%"]
}
