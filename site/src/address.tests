import test_tabs { BrowserTab, css, open_tab, wait }
import ./steps { summary_of }

with test_tabs

// The labels of the buttons that are pressed, and then the count and the range of amounts.
fn choices(tab: BrowserTab) -> List<Text> {
  labels = ["Mexico", "Kenya", "India", "Bank deposit", "Cash pickup", "Mobile wallet"]
  pressed = labels.filter(label => tab.attribute(label, "aria-pressed") == "true")
  expect pressed.size == tab.count(css("aside [aria-pressed=true]"))
  pressed.map(label => "{label}") + tab.texts(css("aside [role=status]"))
}

test "the selection is in the address, and survives one of the page's links and a reload" {
  tab = open_tab("/")
  for choice in ["Mexico", "Kenya", "Cash pickup"] { tab.click(choice) }
  tab.type("From $20", "7")
  tab.type("Up to $5,000", "13")
  expect tab.address() == "/?to=kenya,mexico&by=cash&amounts=100-499"
  expect summary_of(tab) == ["$1,991.34", "$2,261.80", "$4,253.14", "$451.25"]

  tab.click("who pays the most")
  tab.reload()
  expect choices(tab) == ["Mexico", "Kenya", "Cash pickup", "467 transfers of $100 to $499"]
  expect summary_of(tab) == ["$1,991.34", "$2,261.80", "$4,253.14", "$451.25"]
  expect tab.value("From $100") == "7" and tab.value("Up to $499") == "13"

  tab.click("Show all")
  expect tab.address() == "/#customers" and summary_of(tab)[2] == "$56,732.35"
}

test "every link on the page keeps the selection" {
  tab = open_tab("/?to=india")
  for link in tab.texts(css("a")) {
    tab.click(link)
    expect tab.address().starts_with("/?to=india#")
  }

  expect tab.count(css("a")) == 5
}

test "what's unknown in an address is ignored, and its amounts are widened" {
  tab = open_tab("/?amounts=110-450&to=kenya,atlantis,kenya&by=pigeon&x=1")
  expect choices(tab) == ["Kenya", "256 transfers of $100 to $499"]
  expect summary_of(tab) == ["$924.75", "$1,314.08", "$2,238.83", "$681.15"]
  tab.click("Show all")
  expect tab.address() == "/"
}

test "amounts that make no sense mean all amounts" {
  set_time_limit(120s)
  amounts = each("500-100", "19-100", "100-5001", "100", "abc", "20-99999999999999999999")
  tab = open_tab("/?to=kenya&amounts={amounts}")
  expect choices(tab) == ["Kenya", "460 transfers of $20 to $5,000"]
  expect summary_of(tab) == ["$2,181.73", "$2,800.31", "$4,982.04", "$1,960.74"]
}

test "an address may select no transfers" {
  tab = open_tab("/?to=india&by=wallet")
  expect choices(tab) == ["India", "Mobile wallet", "0 transfers of $20 to $5,000"]
  expect tab.is_visible("No transfers match these choices. Widen them, or press Show all.")
}

test "the page still works at a mangled address" {
  set_time_limit(120s)
  tab = open_tab(each("/?to=%ff,kenya&%=%#%\\x", "/??&&==&to=kenya#%00%ff#..%0a"))
  tab.click("India")
  expect choices(tab) == ["Kenya", "India", "813 transfers of $20 to $5,000"]
}

test "choosing doesn't scroll, move the focus or add a step to Back" {
  set_time_limit(120s)
  tab = open_tab("/")
  tab.click("who pays the most")
  tab.scroll_by(css("#customers h2"), 0.0, -300.0)
  wait(1s)
  top = tab.bounding_box(css("h1")).y
  for choice in ["Kenya", "Cash pickup"] {
    tab.click(choice)
    wait(1s)
    expect tab.is_focused(choice) and tab.bounding_box(css("h1")).y == top
  }

  expect top < 0.0 and tab.address() == "/?to=kenya&by=cash#customers"
  tab.back()
  expect tab.address() == "/" and tab.is_visible("4,265 transfers")
}

test "Back to another selection closes a customer's receipts" {
  tab = open_tab("/?to=india")
  tab.click("who pays the most")
  tab.click("Show all")
  tab.click("Bola Okafor")
  expect tab.count(css("#statement")) == 1
  tab.back()
  expect tab.count(css("#statement")) == 0 and choices(tab)[0] == "India"
}

// Browsers limit how often an address may change.
test "a link keeps a selection that was made in a rush" {
  set_time_limit(3m)
  tab = open_tab("/?to=india&by=wallet")
  for step in 0..250 {
    tab.type(css("#amounts input[aria-label^=From]"), "{step % 2 + 6}")
  }

  tab.click("which method is cheapest")
  expect choices(tab) == ["India", "Mobile wallet", "0 transfers of $100 to $5,000"]
  wait(1s)
  expect tab.address() == "/?to=india&by=wallet&amounts=100-5000#cheapest"
}

test "a reload keeps the selection and the trial, and nothing else" {
  set_time_limit(120s)
  tab = open_tab(each("/?to=mexico", "/?to=mexico&cap=3"))
  fresh = tab.screen()
  tab.type("Compare at", "900")
  tab.click("Count the hidden markup")
  tab.type("Find a customer", "or")
  tab.type("Day", "100")
  tab.type("Dollars to send", "750")
  wait(1s)
  expect tab.screen() != fresh
  tab.reload()
  expect tab.screen() == fresh
}

test "choosing and Show all keep the trial that the address has" {
  tab = open_tab("/?cap=3&cash_fee=2.5&bank_fee=51")
  tab.click("Kenya")
  expect tab.address() == "/?to=kenya&cash_fee=2.50&cap=3.00"
  tab.click("Show all")
  expect tab.address() == "/?cash_fee=2.50&cap=3.00" and tab.is_disabled("Show all")
}
