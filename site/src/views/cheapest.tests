import test_tabs { css, open_tab }

with test_tabs

test "a strip changes method at the break-evens that are listed under it" {
  tab = open_tab("/")
  expect tab.is_visible("Sending to Mexico on Dec 31")
  expect tab.texts(css(".break-evens li")) == [
    "Cash pickup beats mobile wallet from $145",
    "Bank deposit beats mobile wallet from $298",
    "Bank deposit beats cash pickup from $531",
  ]
  expect tab.texts(css("#strip-mexico .segment"))
    == ["$20 mobile wallet", "$145 cash pickup", "$531 bank deposit"]
  expect tab.attribute(css("#strip-mexico .by-bank"), "style") == "left: 59.39%; width: 40.61%;"
}

test "Guatemala's wallet appears on the day that it opens" {
  tab = open_tab("/")
  tab.click(css("#strip-guatemala"))
  tab.type("Day", "150")
  expect tab.is_visible("Sending to Guatemala on May 31")
  expect tab.count(css("#strip-guatemala .by-wallet")) == 0
    and tab.count(css(".break-evens li")) == 1
  tab.type("Day", "151")
  expect tab.count(css("#strip-guatemala .by-wallet")) == 1
    and tab.count(css(".break-evens li")) == 3
}

test "filtering out the open destination opens another" {
  tab = open_tab("/")
  tab.click("El Salvador")
  tab.type("From $20", "7")
  expect tab.is_visible("Sending to El Salvador on Dec 31")
  expect tab.texts(css(".segment")) == ["$100 bank deposit"]
  expect tab.is_visible("No method overtakes another here, whatever the amount.")
}

test "a strip and the marked crossings stop at both ends of the brush" {
  tab = open_tab("/")
  tab.type("From $20", "9")
  tab.type("Up to $5,000", "13")
  expect tab.texts(css("#strip-mexico .segment")) == ["$150 cash pickup"]
  expect tab.attribute(css("#strip-mexico .segment"), "data-tip")
    == "Cash pickup is cheapest from $150 to $499"
  expect tab.texts(css(".crossing")) == ["$298"]
}
