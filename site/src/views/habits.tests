import test_tabs { css, open_tab }

with test_tabs

test "each habit's cost follows the selection" {
  tab = open_tab("/")
  expect tab.texts(css("#rhythms b")) == ["7.4%", "4.8%", "3.1%", "2.4%"]
  expect tab.texts(css("#rhythms li > span:first-child")) == [
    "Every week sends $111.06 on average",
    "Every two weeks sends $216.59 on average",
    "Every month sends $537.25 on average",
    "Now and then sends $1,521.84 on average",
  ]
  tab.click("India")
  expect tab.texts(css("#rhythms b")) == ["3.2%", "2.1%", "1.6%"]
  expect tab.is_visible("Every two weeks sends $242.31 on average")
}

test "each month's column adds up the selected transfers" {
  tab = open_tab("/")
  tab.click("Nigeria")
  september = "#seasons .stacks > :nth-child(9)"
  expect tab.attribute(css(september), "data-tip")
    == "Sep: $5,325 by bank deposit, $0 by cash pickup, $5,805 by mobile wallet"
  expect tab.texts(css("#seasons .up span")).last() == "$20k"
  expect tab.attribute(css("{september} .by-bank"), "style") == "height: 26.63%;"
}

test "a month's dollars can be read with the keyboard" {
  tab = open_tab("/")
  tab.click("Nigeria")
  tab.focus("Find a customer")
  tab.press("shift+tab")
  for _ in 0..8 { tab.press("right") }
  test_tabs.wait(1s)
  expect tab.texts(css("[role=tooltip]"))
    == ["Sep: $5,325 by bank deposit, $0 by cash pickup, $5,805 by mobile wallet"]
}
