import test_tabs { BrowserTab, css, open_tab }
import ../model { Priced }
import ../sample/records { invent_ledger }
import ../steps { all_rows_in, bar_in, find_customer, open_touch_screen, rows_in }

with test_tabs

fn top_row(tab: BrowserTab) -> List<Text> { tab.texts(css("#customers tbody :is(td, th)"))[..7] }

test "customers are ranked by the share that they paid, or by any other column" {
  tab = open_tab("/")
  expect top_row(tab) == ["Bola Okafor", "Nigeria", "53", "$2,845", "$450.67", "15.8%", "$275.30"]
  for _ in 0..2 { tab.click(css("#customers th button", text: "Lost")) }
  expect top_row(tab) == ["Makena Odhiambo", "Kenya", "52", "$5,290", "$524.33", "9.9%", "$328.75"]
  find_customer(tab, "ines ortega")
  expect top_row(tab)[0] == "Inés Ortega"
}

test "a new selection goes back to the top of the ranking" {
  tab = open_tab("/")
  tab.click(css("#customers [aria-label='Next page']"))
  tab.click("Guatemala")
  expect top_row(tab)[0] == "Carlos Morales"
}

fn model_row(name: Str, sent: [Priced]) -> Text {
  sends_to = Set.of(sent.map(it => it.transfer.destination)).map(it => it.label).join(", ")
  [_, _, total, lost] = model.summary_figures(sent) else panic("there are four figures")
  share = model.write_cost_percent(sent)
  "{name} {sends_to} {sent.size} ${model.dollars_sent(sent).with_commas()} {total} {share} {lost}"
}

test "every row of the ranking, and its place, agrees with the plain model" {
  set_time_limit(120s)
  books = invent_ledger()
  priced = model.price_all(books)
  var ranking = List.filled_by(books.customers.size, id => {
    sent = priced.filter(it => it.transfer.customer_id == id)
    (model.cost_percent(sent), model_row(books.customers[id].name, sent))
  })

  ranking.sort_by(((share, _)) => -share)
  tab = open_tab("/")
  expect all_rows_in(tab, "#customers") == ranking.map(((_, row)) => row)
}

test "a row's bar splits that customer's cost into fee and markup" {
  tab = open_tab("/")

  // Bola Okafor's $450.67 fills the bar, and $299.53 of it was fees.
  expect tab.attribute(css("#customers tr:first-child .fee"), "style") == "width: 66.5%;"
  expect tab.attribute(css("#customers tr:first-child .markup"), "style") == "width: 33.5%;"
}

test "a search keeps the whole ranking's scale for its bars" {
  tab = open_tab("/")
  find_customer(tab, "Amaka Eze")
  expect rows_in(tab, "#customers") == ["Amaka Eze Nigeria 5 $9,350 $559.52 6.0% $231.86"]
  expect bar_in(tab, "#customers") == ["width: 0.4%;", "width: 37.4%;"]
}

test "a row names only the destinations that are selected" {
  tab = open_tab("/")
  find_customer(tab, "Jorge Morales")
  expect top_row(tab)[1] == "Guatemala, Mexico"
  tab.click("Mexico")
  expect top_row(tab)[1] == "Mexico"
}

test "a search outlasts a selection that matches nothing" {
  tab = open_tab("/")
  find_customer(tab, "Rao")
  for choice in ["India", "Mobile wallet"] { tab.click(choice) }
  expect tab.count(css("#customers")) == 0
  tab.click("Mobile wallet")
  expect tab.value("Find a customer") == "Rao" and tab.count(css("#customers tbody tr")) == 4
}

test "two customers who paid the same share are shown the same percentage" {
  customers = invent_ledger().customers
  tab = open_tab("/")
  tab.type("From $20", "9")
  tab.type("Up to $5,000", "9")
  find_customer(tab, customers[3].name)

  // Both paid exactly 4.45%.
  expect top_row(tab)[3..6] == ["$660", "$29.37", "4.5%"]
  tab.type("Up to $199", "10")
  tab.click("Mobile wallet")
  find_customer(tab, customers[44].name)
  expect top_row(tab)[3..6] == ["$220", "$9.79", "4.5%"]
}

test "on a tablet, the ranking shows its losses and its whole bars without scrolling sideways" {
  set_time_limit(120s)
  tab = open_tab("/")
  for width in [770, 960, 1024, 1100] {
    tab.resize(width, 768)
    expect not tab.overflows_horizontally(css("html, #customers .data-table"))
    panel = tab.bounding_box(css("#customers"))
    lost = tab.bounding_box(css("#customers td", text: "$275.30"))
    expect lost.x + lost.width <= panel.x + panel.width

    // Each bar ends with its markup.
    starts = tab.bounding_boxes(css("#customers .bar")).map(it => it.x)
    ends = tab.bounding_boxes(css("#customers .bar .markup")).map(it => it.x + it.width)
    expect starts[0] == starts[1] == starts[2] and lost.x > ends[0] > ends[1] > ends[2]
  }
}

test "on a small phone, each percentage is on one line" {
  set_time_limit(120s)
  tab = open_touch_screen("/")
  expect tab.texts(css("#customers .share b"))[0] == "15.8%"
  for width in [320, 332] {
    tab.resize(width, 800)
    one_line = tab.bounding_box(css("#customers td", text: "$275.30")).height
    shares = tab.bounding_boxes(css("#customers .share b"))
    expect shares.size == 10 and shares.all(it => it.height < 1.5 * one_line)
  }
}
