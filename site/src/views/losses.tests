import test_tabs { css, open_tab }

with test_tabs

test "the losses are ranked by the choice that was made, and by destination" {
  tab = open_tab("/")
  expect tab.texts(css("#choice-losses b"))
    == ["$4,086.91", "$2,896.25", "$2,563.88", "$2,255.91", "$718.95", "$165.33"]
  expect tab.is_visible("Cash pickup instead of bank deposit 717 transfers")
  expect tab.attribute(css("#choice-losses li:nth-child(2) .lost"), "style") == "width: 70.9%;"
  tab.click("India")
  tab.click("Kenya")
  expect tab.texts(css("#destination-losses b")) == ["$1,960.74", "$1,019.44"]
  expect tab.is_visible("🇮🇳 India 117 of 353 transfers")
}

test "the page says so when nobody lost anything" {
  tab = open_tab("/")
  tab.click("El Salvador")
  tab.click("Bank deposit")
  expect tab.is_visible("Each of these transfers went by the cheapest method.")
  expect tab.is_visible("Nothing was lost.")
}
