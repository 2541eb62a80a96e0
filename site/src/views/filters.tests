import test_tabs { css, open_tab }
import ../model
import ../sample/records { invent_ledger }
import ../steps { bar_in, summary_of }
import ../rules/market { Destination }

with test_tabs

test "destinations are listed from the dearest down, split into fee and markup" {
  tab = open_tab("/")
  expect tab.texts(css("#destinations b"))
    == ["5.7%", "5.1%", "4.9%", "3.8%", "3.4%", "2.9%", "2.3%", "2.0%"]
  expect tab.attribute(css("[aria-label=Nigeria] .fee"), "style") == "width: 21.7%;"
  expect tab.attribute(css("[aria-label=Nigeria] .markup"), "style") == "width: 78.3%;"
}

test "both lists share one scale, which the dearest of either fills" {
  tab = open_tab("/?to=kenya&by=cash")
  expect tab.attribute("Bank deposit", "aria-description") == "8.8%"
  expect bar_in(tab, "[aria-label='Bank deposit']") == ["width: 83.3%;", "width: 16.7%;"]
  expect bar_in(tab, "[aria-label='Cash pickup']") == ["width: 48.2%;", "width: 43.4%;"]
  expect bar_in(tab, "[aria-label=Kenya]") == ["width: 48.2%;", "width: 43.4%;"]
  expect bar_in(tab, "[aria-label=Nigeria]") == ["width: 20.8%;", "width: 63.6%;"]
}

test "a destination narrows the totals and the methods, but not its own list" {
  tab = open_tab("/")
  before = tab.texts(css("#destinations b"))
  tab.click("India")
  expect summary_of(tab) == ["$1,874.47", "$2,950.40", "$4,824.87", "$1,019.44"]
  expect tab.texts(css("#methods b")) == ["1.6%", "2.8%", "none"]
  expect tab.texts(css("#destinations b")) == before
  tab.click("India")
  expect tab.is_visible("4,265 transfers") and tab.is_disabled("Show all")
}

test "choices combine, and a method that's filtered out is still an alternative" {
  tab = open_tab("/")
  for choice in ["India", "Kenya", "Cash pickup"] { tab.click(choice) }
  expect summary_of(tab) == ["$1,466.04", "$2,776.18", "$4,242.22", "$2,266.53"]
  tab.click("Show all")
  expect tab.is_visible("4,265 transfers") and tab.count(css("aside [aria-pressed=true]")) == 0
}

test "a method that isn't chosen keeps its figure" {
  tab = open_tab("/")
  tab.click("Cash pickup")
  expect tab.texts(css("#methods b")) == ["3.3%", "3.8%", "3.8%"]
}

test "each list follows the brush and the other list" {
  tab = open_tab("/")
  for choice in ["Kenya", "Cash pickup"] { tab.click(choice) }
  tab.type("From $20", "12")
  sent = model.price_all(invent_ledger()).filter(it => it.transfer.amount >= 300)

  for place in Destination.all {
    own = sent.filter(it => it.transfer.destination == place and it.transfer.method == :cash)
    expect tab.attribute(place.label, "aria-description") == model.write_cost_percent(own)
  }

  for method in Method.all {
    own = sent.filter(it => it.transfer.destination == :kenya and it.transfer.method == method)
    expect tab.attribute(method.label, "aria-description") == model.write_cost_percent(own)
  }
}

test "on a phone, a line at the foot of the window names the selection, and has Show all" {
  set_time_limit(120s)
  width = each(390, 320)
  tab = open_tab("/?to=kenya,mexico&by=cash&amounts=100-499&cap=3")
  line = css("#selection-line")
  expect not tab.is_visible(line)

  tab.resize(width, 700)
  tab.click("try a fairer price")
  test_tabs.wait(1s)
  expect tab.texts(css("#selection-line p")) == ["Kenya, Mexico · cash pickup · $100 to $499"]
  box = tab.bounding_box(line)
  expect box.x == 0.0 and box.width <= F64(width) and not tab.overflows_horizontally(line)
  expect box.y > 640.0 and (box.y + box.height).round() == 700.0

  tab.click(css("#selection-line button", text: "Show all"))
  expect tab.address() == "/?cap=3.00#trial" and not tab.is_visible(line)
}

test "the line moves nothing, and at its longest covers neither the focus nor the page's end" {
  set_time_limit(120s)
  tab = open_tab("/")
  tab.resize(320, 700)
  before = tab.bounding_box("Nigeria")
  tab.click("Nigeria")
  expect tab.is_visible(css("#selection-line")) and tab.bounding_box("Nigeria") == before

  tab.visit("/?to=el_salvador,guatemala,philippines,vietnam&by=bank,wallet&amounts=1000-3999")
  line = tab.bounding_box(css("#selection-line"))
  tab.focus("Dollars to send")
  while not tab.is_focused("Cap") {
    tab.press("tab")
    test_tabs.wait(1s)
    expect not tab.bounding_box(css(":focus")).overlaps(line)
  }

  tab.scroll_by(css("#trial h2"), 0.0, 10_000.0)
  test_tabs.wait(1s)
  notes = tab.bounding_box(css("main > footer"))
  expect notes.y + notes.height <= line.y
}
