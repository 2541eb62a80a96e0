import test_tabs { BrowserTab, css, open_tab }
import ../model
import ../sample/records { invent_ledger }
import ../steps { open_receipts, open_touch_screen }

with test_tabs

// The total cost, each method with its figure, and the advice.
fn shown(tab: BrowserTab) -> List<Text> {
  tab.texts(css("#statement .total .figure, #one-method :is(dl > div, p)"))
}

fn shown_for(address: Str, name: Str) -> List<Text> {
  tab = open_tab(address)
  open_receipts(tab, name)
  shown(tab)
}

test "the cheapest method comes first, and the advice names it and the saving" {
  expect shown_for("/?to=kenya", "Baraka Wafula") == [
    "$379.87",
    "Mobile wallet $92.85",
    "Cash pickup $263.34",
    "Bank deposit $401.43",
    "Sticking to mobile wallet would have saved $287.02.",
  ]
}

test "the saving is less than the loss if the method wasn't cheapest every time" {
  tab = open_tab("/?to=kenya")
  open_receipts(tab, "Kevin Mutua")
  expect shown(tab) == [
    "$431.66",
    "Mobile wallet $276.61",
    "Bank deposit $317.84",
    "Cash pickup $457.45",
    "Sticking to mobile wallet would have saved $155.05.",
  ]
  expect tab.texts(css("#statement .lost .figure")) == ["$158.61"]
}

test "someone who always used the cheapest method isn't told to change" {
  expect shown_for("/?to=kenya", "Wanjiru Chebet") == [
    "$168.30",
    "Mobile wallet $168.30",
    "Bank deposit $265.28",
    "Cash pickup $301.14",
    "No single method would have cost less.",
  ]
}

test "only the selected amounts count" {
  expect shown_for("/?to=kenya&amounts=1000-5000", "Kevin Mutua") == [
    "$104.18",
    "Bank deposit $62.79",
    "Mobile wallet $65.35",
    "Cash pickup $104.18",
    "Sticking to bank deposit would have saved $41.39.",
  ]
}

test "choosing a method narrows the transfers, and not the methods that are compared" {
  expect shown_for("/?to=kenya&by=cash", "Baraka Wafula") == [
    "$21.03",
    "Mobile wallet $7.29",
    "Cash pickup $21.03",
    "Bank deposit $31.15",
    "Sticking to mobile wallet would have saved $13.74.",
  ]
}

test "a trial changes nothing here" {
  expect shown_for("/?to=kenya&wallet_fee=0&wallet_markup=0&cap=1", "Kevin Odhiambo") == [
    "$271.64",
    "Bank deposit $201.55",
    "Mobile wallet $271.64",
    "Cash pickup $409.55",
    "Sticking to bank deposit would have saved $70.09.",
  ]
}

// There, a deposit always costs $6.00 and cash $8.50, and 22 of her 23 transfers were in cash.
test "a method that a destination doesn't have is listed last, with no figure" {
  expect shown_for("/?to=el_salvador", "Rosa Bonilla") == [
    "$193.00",
    "Bank deposit $138.00",
    "Cash pickup $195.50",
    "Mobile wallet Not offered for 23 of 23 transfers",
    "Sticking to bank deposit would have saved $55.00.",
  ]
}

test "one closed day doesn't hide the method that would have saved most" {
  expect shown_for("/", "Benjie Pascual") == [
    "$214.25",
    "Cash pickup $219.17",
    "Bank deposit $220.71",
    "Mobile wallet Not offered for 1 of 27 transfers",
    "Using mobile wallet whenever it was offered (26 of 27 transfers) would have saved $117.23.",
  ]
}

test "the times that a method was dearer count against its saving" {
  lines = shown_for("/", "Corazon Pascual")
  expect lines[..2] == ["$487.41", "Bank deposit $478.95"]
  expect lines.last()
    == "Using mobile wallet whenever it was offered (51 of 53 transfers) would have saved $166.15."
}

// The wallet would have saved Luis Aguilar $193.96, and cost Rosa Ixcoy a cent.
test "a method that was sometimes closed isn't advised unless it would have saved most" {
  (name, advice) = each(
    ("Luis Aguilar", "Sticking to cash pickup would have saved $197.03."),
    ("Rosa Ixcoy", "No single method would have cost less."),
    ("Rosa Bonilla", "Sticking to bank deposit would have saved $49.82."),
  )
  expect shown_for("/", name).last() == advice
}

test "the advice says how many of the selected transfers its method was offered for" {
  lines = shown_for("/?to=guatemala&cap=1", "Rosa Bonilla")
  expect lines[0] == "$34.09"
  expect lines.last()
    == "Using mobile wallet whenever it was offered (1 of 3 transfers) would have saved $2.58."
}

// These include wallets that opened late, suspensions, and people who send to two countries.
test "every customer's figures and advice agree with the plain model" {
  set_time_limit(10m)
  books = invent_ledger()
  priced = model.price_all(books)
  tab = open_tab("/")
  var seen = Set<Text>()
  for page in 1..=25 {
    if page > 1 { tab.click(css("#customers [aria-label='Next page']")) }
    for name in tab.texts(css("#customers tbody button")) {
      id = books.customers.find_where(it => it.name == name) else panic("that's no customer")
      tab.click(css("#customers tbody button", text: name))
      expect shown(tab)[1..]
        == model.advice_lines(books, priced.filter(it => it.transfer.customer_id == id))
      tab.press("escape")
      seen.add(name)
    }
  }

  expect seen.size == 250
}

test "the advice is whole on a phone, and above the table" {
  set_time_limit(3m)
  (address, name) = each(
    ("/?to=kenya", "Baraka Wafula"),
    ("/?to=el_salvador", "Rosa Bonilla"),
    ("/?to=guatemala&cap=1", "Rosa Bonilla"),
  )
  tab = open_touch_screen(address)
  open_receipts(tab, name)
  expect tab.texts(css("#one-method h3")) == ["If they had stuck to one method"]
  for width in [390, 320] {
    tab.resize(width, 800)
    expect not tab.overflows_horizontally(css("html, #statement, #one-method, #one-method *"))
    table_top = tab.bounding_box(css("#statement table")).y
    boxes = tab.bounding_boxes(css("#one-method :is(h3, dt, dd, p)"))
    expect boxes.size == 8
    for box in boxes {
      expect box.x >= 0.0 and box.x + box.width <= F64(width) and box.y + box.height <= table_top
    }
  }
}

// It's $285 by mobile wallet on Aug 31, when Nigeria had no cash pickup.
test "a single transfer gets advice, even if it would save only a few cents" {
  tab = open_tab("/?amounts=250-299")
  open_receipts(tab, "Ifeoma Eze")
  expect tab.has_text(css("#statement .hint"), " 1 of 11 transfers selected")
  expect tab.texts(css("#statement tbody :is(td, th)"))[..4]
    == ["Aug 31", "Nigeria", "Mobile wallet", "$285"]
  expect shown(tab) == [
    "$17.09",
    "Bank deposit $17.04",
    "Mobile wallet $17.09",
    "Cash pickup Not offered for 1 of 1 transfer",
    "Sticking to bank deposit would have saved $0.05.",
  ]
}
