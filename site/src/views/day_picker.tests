import test_tabs { BrowserTab, css, open_tab }

with test_tabs

fn press_keys(tab: BrowserTab, keys: Str) {
  for key in keys.chars { tab.press("{key}") }
}

fn open_date_field() -> BrowserTab {
  tab = open_tab("/")

  // Measuring moves the test to Chromium, whose field has a part for the month, day and year.
  expect tab.bounding_box("Date").width > 0.0
  tab.focus("Date")
  tab
}

fn day_and_complaint(tab: BrowserTab) -> List<Text> { tab.texts(css(".day :is(b, [role=alert])")) }

test "the day can be entered as a date, and the slider and the field follow each other" {
  set_time_limit(120s)
  tab = open_tab("/")
  expect tab.value("Date") == "2026-12-31"
  tab.click(css("#strip-vietnam"))
  tab.type("Dollars to send", "200")
  cheapest = css(".quote:has(.success) :is(h4, dd.sum)")

  tab.type("Date", "2026-09-30")
  expect tab.value("Day") == "272" and tab.count(css(".quote.by-wallet dd")) == 0
  expect tab.texts(cheapest) == ["Cash pickup", "$9.20"]
  tab.type("Date", "2026-10-01")
  expect tab.value("Day") == "273" and tab.texts(cheapest) == ["Mobile wallet", "$8.71"]

  tab.type("Day", "0")
  expect tab.value("Date") == "2026-01-01"
}

test "a date outside 2026, or none, leaves the day as it was" {
  set_time_limit(120s)
  tab = open_tab("/")
  tab.type("Date", "2026-09-30")
  for date in ["2025-12-31", "2027-01-01", "", "2027-09-30"] {
    tab.type("Date", date)
    expect tab.value("Day") == "272" and tab.is_visible("Prices on Sep 30")
    expect tab.value("Date") == date and tab.is_visible("Enter a date in 2026.") == (date != "")
  }

  tab.type("Date", "0202-10-01")
  expect tab.value("Day") == "272"

  tab.type("Day", "364")
  expect tab.value("Date") == "2026-12-31" and not tab.is_visible("Enter a date in 2026.")
}

test "a month and a day are enough, and a later date outside 2026 doesn't undo them" {
  set_time_limit(120s)
  tab = open_tab("/")
  tab.resize(320, 700)

  // Measuring moves this test to Chromium, whose field has a part for the month, day and year.
  expect not tab.overflows_horizontally(css("#cheapest"))
  tab.focus("Date")
  press_keys(tab, "0930")
  expect tab.value("Date") == "2026-09-30" and tab.value("Day") == "272"

  tab.focus("Day")
  tab.type("Date", "2025-03-01")
  expect tab.value("Day") == "272"
}

test "a date takes effect while it's typed, and is taken back if its year is wrong" {
  set_time_limit(120s)
  tab = open_date_field()
  press_keys(tab, "0301")
  expect day_and_complaint(tab) == ["Prices on Mar 1"]
  press_keys(tab, "2025")
  expect day_and_complaint(tab) == ["Prices on Dec 31", "Enter a date in 2026."]
}

test "Enter, the whole year, a click or the slider makes a typed date final" {
  set_time_limit(3m)
  tab = open_date_field()
  press_keys(tab, "0301")
  match each("enter", "year", "click", "slider") {
    "enter" => tab.press("enter")
    "year" => press_keys(tab, "2026")

    // These two leave the focus in the field's year, as a finger on the slider may.
    "click" => tab.fire_event("Date", "click")
    else => tab.fire_event("Day", "input")
  }

  press_keys(tab, "2025")
  expect day_and_complaint(tab) == ["Prices on Mar 1", "Enter a date in 2026."]
}

test "leaving the field makes a typed date final" {
  set_time_limit(120s)
  tab = open_date_field()
  press_keys(tab, "0301")
  tab.focus("Day")
  tab.focus("Date")
  press_keys(tab, "04152025")
  expect day_and_complaint(tab) == ["Prices on Mar 1", "Enter a date in 2026."]
}
