import test_tabs { BrowserTab, css, open_tab, wait }
import ../steps { headline_of }

with test_tabs

fn entries(tab: BrowserTab) -> List<Text> { Field.all.map(field => tab.value(field.label)) }

fn complaints(tab: BrowserTab) -> List<Text> { tab.texts(css("#trial [role=alert]")) }

// After each key, the field has the focus and just what was typed.
fn type_slowly(tab: BrowserTab, label: Str, text: Str) {
  tab.focus(label)
  for end in 1..=text.size {
    tab.press(text[end - 1..end])
    wait(500ms)
    expect tab.value(label) == text[..end] and tab.is_focused(label)
  }
}

test "a trial goes in the address as it's typed, and outlasts a reload and Show all" {
  set_time_limit(120s)
  tab = open_tab("/")
  for choice in ["Mexico", "Kenya"] { tab.click(choice) }
  type_slowly(tab, "Cap", "5")
  type_slowly(tab, "Cash pickup markup", "1.5")
  type_slowly(tab, "Cash pickup fee", "2.5")
  expect tab.address() == "/?to=kenya,mexico&cash_fee=2.50&cash_markup=1.50&cap=5.00"
  expect entries(tab) == ["", "", "2.5", "1.5", "", "", "5"]
  expect headline_of(tab) == "The bank gives up $5,491.04"

  tab.reload()
  expect entries(tab) == ["", "", "2.50", "1.50", "", "", "5.00"]
  expect headline_of(tab) == "The bank gives up $5,491.04"

  tab.click("Show all")
  expect tab.address() == "/?cash_fee=2.50&cash_markup=1.50&cap=5.00"
  expect headline_of(tab) == "The bank gives up $16,103.89"

  tab.click("Clear trial")
  expect tab.address() == "/" and entries(tab).join("") == ""
  expect headline_of(tab) == "No change for the bank"
}

test "a bad value in the address is ignored, a bad entry counts as blank, and zero doesn't" {
  bad = "bank_fee=50.01&bank_markup=-1&cash_fee=abc&cash_markup=1.234&wallet_markup=10.01"
  tab = open_tab("/?to=kenya&cap=3&cap=9&{bad}")
  expect entries(tab) == ["", "", "", "", "", "", "3.00"] and complaints(tab) == []
  expect headline_of(tab) == "The bank gives up $2,106.15"

  tab.type("Cap", "25.01")
  expect complaints(tab) == ["Enter 0% to 25%, with up to two decimals."]
  expect tab.value("Cap") == "25.01" and tab.attribute("Cap", "aria-invalid") == "true"
  expect headline_of(tab) == "No change for the bank" and tab.address() == "/?to=kenya"

  tab.type("Cap", "0")
  expect headline_of(tab) == "The bank gives up $4,982.04" and complaints(tab) == []
}

test "bad entries stay through a new selection, and Clear trial empties them but keeps that" {
  tab = open_tab("/")
  expect tab.is_disabled("Clear trial")
  tab.type("Bank deposit fee", "abc")
  tab.type("Mobile wallet markup", "1.234")
  tab.click("Kenya")
  expect complaints(tab)
    == ["Enter $0 to $50, with up to two decimals.", "Enter 0% to 10%, with up to two decimals."]

  tab.click("Clear trial")
  expect entries(tab).join("") == "" and complaints(tab) == [] and tab.address() == "/?to=kenya"
}

test "typing doesn't scroll or add a step to Back, and Back brings the earlier trial" {
  set_time_limit(120s)
  tab = open_tab("/?cap=3")
  tab.click("try a fairer price")
  wait(1s)
  top = tab.bounding_box(css("h1")).y
  tab.type("Cap", "")
  for (label, text) in [("Cap", "2.555"), ("Bank deposit fee", "0.5")] {
    type_slowly(tab, label, text)
    expect tab.bounding_box(css("h1")).y == top
  }

  expect top < 0.0 and tab.address() == "/?bank_fee=0.50#trial"
  tab.back()
  expect tab.address() == "/?cap=3" and entries(tab) == ["", "", "", "", "", "", "3.00"]
  expect complaints(tab) == []
}

test "typing in the middle of an entry leaves the cursor there" {
  set_time_limit(120s)
  tab = open_tab("/?to=kenya&cash_fee=5")

  // Measuring moves this test to Chromium, which has a real cursor.
  expect tab.bounding_box("Cash pickup fee").width > 0.0
  for key in ["home", "delete", "1", "2"] { tab.press_in("Cash pickup fee", key) }
  expect tab.value("Cash pickup fee") == "12.00" and tab.address() == "/?to=kenya&cash_fee=12.00"
}

// Browsers limit how often an address may change.
test "an entry that's typed in a rush isn't rewritten or lost" {
  set_time_limit(3m)
  tab = open_tab("/?to=india&by=wallet")
  for step in 0..250 {
    tab.type("Cap", "{step % 9}.")
    expect tab.value("Cap") == "{step % 9}."
  }

  wait(1s)
  expect tab.address() == "/?to=india&by=wallet&cap=6.00"
}

test "with no transfers selected, the panel says so and keeps the trial" {
  tab = open_tab("/?to=india&cap=0")
  tab.click("Mobile wallet")
  expect headline_of(tab) == "No transfers are selected, so there’s nothing to reprice."
  expect tab.value("Cap") == "0.00" and tab.address() == "/?to=india&by=wallet&cap=0.00"
  tab.click("Mobile wallet")
  expect headline_of(tab) == "The bank gives up $4,824.87"
}

test "a trial leaves the other panels as they are, down to the page of customers" {
  tab = open_tab("/")
  tab.click(css("#customers [aria-label='Next page']"))
  others = css("aside, main > :not(#trial)")
  before = tab.texts(others)
  tab.type("Cap", "3")
  expect headline_of(tab) == "The bank gives up $16,199.01" and tab.texts(others) == before
}
