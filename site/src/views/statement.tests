import test_tabs { css, open_tab }
import ../model
import ../sample/records { invent_ledger }
import ../steps { open_receipts, open_touch_screen, summary_of }

with test_tabs

test "a customer's receipts show how each cost came about" {
  tab = open_tab("/")
  tab.click("Bola Okafor")
  expect summary_of(tab, within: "#statement") == ["$299.53", "$151.14", "$450.67", "$275.30"]
  expect tab.texts(css("#statement tbody :is(td, th)"))[..11] == [
    "Jan 4", "Nigeria", "Cash pickup", "$35", "1,377.17 NGN", "1,462.63 NGN", "$5.99", "$2.05",
    "$8.04", "Mobile wallet", "$5.96",
  ]
  tab.press("escape")
  expect tab.count(css("#statement")) == 0
  tab.click("Cash pickup")
  tab.click("Bola Okafor")
  expect tab.is_visible("Sends every week · 38 of 53 transfers selected")
  tab.click("Close")
  expect tab.count(css("#statement")) == 0
}

test "someone who sends to two countries has a total in each currency" {
  tab = open_tab("/")
  open_receipts(tab, "Jorge Morales")
  expect tab.texts(css(".received b")) == ["23,669.90 MXN and 25,047.10 GTQ"]
}

test "a statement has just that customer's selected transfers, as the plain model prices them" {
  books = invent_ledger()
  sent = model.price_all(books).filter(
    it => books.customers[it.transfer.customer_id].name == "Jorge Morales"
      and it.transfer.destination == :guatemala
  )

  tab = open_tab("/")
  tab.click("Guatemala")
  open_receipts(tab, "Jorge Morales")
  tab.type(css("#statement select"), "100")
  expect summary_of(tab, within: "#statement") == model.summary_figures(sent)
  expect tab.texts(css(".received b")) == ["25,047.10 GTQ"]
  expect tab.texts(css("#statement tbody td:nth-child(n+7)")) == sent.flat_map(it => {
    var cells = model.summary_figures([it])
    cells.insert(3, it.cheaper?.label else "None")
    cells
  })
}

test "each receipt names its destination" {
  tab = open_tab("/")
  open_receipts(tab, "Rosa Bonilla")
  tab.type(css("#statement select"), "100")
  places = tab.texts(css("#statement tbody tr > :nth-child(2)"))
  expect places.size == 26
  expect places.count(it => it == "El Salvador") == 23
  expect places.count(it => it == "Guatemala") == 3
}

// Naira have the longest rates, El Salvador has the longest name, and large amounts cost the most.
test "nothing on a receipt is cut off, on a phone either way up or on anything wider" {
  set_time_limit(3m)
  tab = open_touch_screen("/?to={each("nigeria", "el_salvador")}&amounts=2000-5000")
  tab.click(css("#customers tbody tr:first-child button"))
  for width in [320, 390, 667, 769, 812, 835, 844, 932, 1024, 1232, 1366] {
    tab.resize(width, 800)
    expect not tab.overflows_horizontally(css("#statement, #statement :is(div, td)"))
  }
}
