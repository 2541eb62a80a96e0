import test_tabs { BrowserTab, css, open_tab }

with test_tabs

fn top_row(tab: BrowserTab) -> List<Text> { tab.texts(css("#customers tbody :is(td, th)"))[..7] }

test "customers are ranked by the share that they paid, or by any other column" {
  tab = open_tab("/")
  expect top_row(tab) == ["Bola Okafor", "Nigeria", "53", "$2,845", "$450.67", "15.8%", "$275.30"]
  for _ in 0..2 { tab.click(css("#customers th button", text: "Lost")) }
  expect top_row(tab) == ["Makena Odhiambo", "Kenya", "52", "$5,290", "$524.33", "9.9%", "$328.75"]
  tab.type("Find a customer", "ines ortega")
  test_tabs.wait(1s)
  expect top_row(tab)[0] == "Inés Ortega"
}

test "a new selection goes back to the top of the ranking" {
  tab = open_tab("/")
  tab.click("Next page")
  tab.click("Guatemala")
  expect top_row(tab)[0] == "Carlos Morales"
}
