import test_tabs { css, open_tab }
import ../model
import ../sample/records { invent_ledger }

with test_tabs

test "destinations are listed from the dearest down, split into fee and markup" {
  tab = open_tab("/")
  expect tab.texts(css("#destinations b"))
    == ["5.7%", "5.1%", "4.9%", "3.8%", "3.4%", "2.9%", "2.3%", "2.0%"]
  expect tab.attribute(css("[aria-label=Nigeria] .fee"), "style") == "width: 21.7%;"
  expect tab.attribute(css("[aria-label=Nigeria] .markup"), "style") == "width: 78.3%;"
}

test "a destination narrows the totals and the methods, but not its own list" {
  tab = open_tab("/")
  before = tab.texts(css("#destinations b"))
  tab.click("India")
  expect tab.texts(css(".summary .figure")) == ["$1,874.47", "$2,950.40", "$4,824.87", "$1,019.44"]
  expect tab.texts(css("#methods b")) == ["1.6%", "2.8%", "none"]
  expect tab.texts(css("#destinations b")) == before
  tab.click("India")
  expect tab.is_visible("4,265 transfers") and tab.is_disabled("Show all")
}

test "choices combine, and a method that's filtered out is still an alternative" {
  tab = open_tab("/")
  for choice in ["India", "Kenya", "Cash pickup"] { tab.click(choice) }
  expect tab.texts(css(".summary .figure")) == ["$1,466.04", "$2,776.18", "$4,242.22", "$2,266.53"]
  tab.click("Show all")
  expect tab.is_visible("4,265 transfers") and tab.count(css("aside [aria-pressed=true]")) == 0
}

test "a method that isn't chosen keeps its figure" {
  tab = open_tab("/")
  tab.click("Cash pickup")
  expect tab.texts(css("#methods b")) == ["3.3%", "3.8%", "3.8%"]
}

test "each list follows the brush and the other list" {
  tab = open_tab("/")
  for choice in ["Kenya", "Cash pickup"] { tab.click(choice) }
  tab.type("From $20", "12")
  sent = model.price_all(invent_ledger()).filter(it => it.transfer.amount >= 300)

  for place in Destination.all {
    own = sent.filter(it => it.transfer.destination == place and it.transfer.method == :cash)
    expect tab.attribute(place.label, "aria-description") == model.write_cost_percent(own)
  }

  for method in Method.all {
    own = sent.filter(it => it.transfer.destination == :kenya and it.transfer.method == method)
    expect tab.attribute(method.label, "aria-description") == model.write_cost_percent(own)
  }
}
