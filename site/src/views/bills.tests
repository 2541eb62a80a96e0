import test_tabs { BrowserTab, css, open_tab }
import text_search
import ../model
import ../sample/records { invent_ledger }
import ../steps { all_rows_in, rows_in, turn_to }

with test_tabs

fn heads(tab: BrowserTab) -> List<Text> { tab.texts(css("#bills .heads b")) }

test "a cap of 3 helps 203 customers, and Rosa Mendoza most" {
  tab = open_tab("/")
  expect heads(tab) == ["0", "0", "250"]
  tab.type("Cap", "3")
  expect tab.is_visible(
    "203 pay less, 0 pay more and 47 pay the same, over their selected transfers."
  )
  expect rows_in(tab, "#bills")[0] == "Rosa Mendoza $519.51 $144.23 −$375.28"
}

test "no fees and a markup of 4 help Bola Okafor most, and Rohan Shah least" {
  prices = ["bank", "cash", "wallet"].map(method => "{method}_fee=0&{method}_markup=4")
  tab = open_tab("/?{prices.join("&")}")
  expect heads(tab) == ["106", "144", "0"]
  expect rows_in(tab, "#bills")[0] == "Bola Okafor $450.67 $113.80 −$336.87"
  turn_to(tab, "#bills", 25)
  expect rows_in(tab, "#bills").last() == "Rohan Shah $163.56 $496.06 +$332.50"
}

test "a customer is judged on just their selected transfers" {
  tab = open_tab("/?to=guatemala&by=cash&amounts=1250-1499&cap=2")
  expect tab.is_visible(
    "1 pays less, 0 pay more and 0 pay the same, over their selected transfers."
  )
  expect rows_in(tab, "#bills").size == 1
    and rows_in(tab, "#bills")[0].ends_with(" $38.66 $25.00 −$13.66")
}

test "the table sorts by another column, and a new trial or selection goes back to its top" {
  tab = open_tab("/?cap=3")
  for _ in 0..2 { tab.click(css("#bills th button", text: "As charged")) }
  dearest = tab.texts(css("#bills tbody tr > :nth-child(2)"))
  expect dearest == dearest.sorted().reversed() and dearest[0] != dearest[9]

  turn_to(tab, "#bills", 2)
  tab.type("Cap", "4")
  expect tab.texts(css("#bills tbody tr > :nth-child(2)")) == dearest
  turn_to(tab, "#bills", 2)
  tab.click("Mexico")
  expect tab.texts(css("#bills [aria-current=page]")) == ["1"]
}

test "every row and its place agrees with the plain model, and ties go by name" {
  set_time_limit(120s)
  books = invent_ledger()
  real = model.price_all(books)
  entries: List<(Text, Int)> = [("bank_fee", 1200), ("wallet_markup", 100)]
  tried = model.price_all(books, entries: Map.of(entries, it => it))
  var ranking = List.filled_by(books.customers.size, id => {
    before = real.filter(it => it.transfer.customer_id == id).sum(it => it.fee + it.markup)
    after = tried.filter(it => it.transfer.customer_id == id).sum(it => it.fee + it.markup)
    sign = if after < before { "−" } else if after > before { "+" } else { "" }
    change = "{sign}{model.write_cents((after - before).abs())}"
    name = books.customers[id].name
    row = "{name} {model.write_cents(before)} {model.write_cents(after)} {change}"
    (after - before, text_search.fold(name), row)
  })

  ranking.sort()
  tab = open_tab("/?bank_fee=12&wallet_markup=1")
  expect all_rows_in(tab, "#bills") == ranking.map(it => it.2)
    and ranking.count(it => it.0 == 0) > 10
}
