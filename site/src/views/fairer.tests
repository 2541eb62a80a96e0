import test_tabs { BrowserTab, css, open_tab }
import ../rules/trial { Field }
import ../steps { headline_of, summary_of }

with test_tabs

// The fees, the markup, the total cost, what was lost and the share over 3%.
fn as_charged(tab: BrowserTab) -> List<Text> { tab.texts(css(".figures td:nth-child(2)")) }

fn on_trial(tab: BrowserTab) -> List<Text> { tab.texts(css(".figures td:nth-child(3)")) }

test "an empty trial changes nothing, and a cap of 3 leaves no transfer over 3%" {
  tab = open_tab("/")
  real: List<Text> = ["$23,918.00", "$32,814.35", "$56,732.35", "$12,687.23", "80.7%"]
  expect tab.texts(css(".figures thead th"))[1..] == ["As charged", "On trial"]
  expect as_charged(tab) == real and on_trial(tab) == real
  expect headline_of(tab) == "No change for the bank"

  tab.type("Cap", "3")
  expect headline_of(tab) == "The bank gives up $16,199.01" and as_charged(tab) == real
  expect on_trial(tab) == ["$10,690.20", "$29,843.14", "$40,533.34", "$3,947.41", "0.0%"]
  expect tab.texts(css("#trial .habits li")) == [
    "Every week As charged 7.4% On trial 3.0%",
    "Every two weeks As charged 4.8% On trial 2.9%",
    "Every month As charged 3.1% On trial 2.5%",
    "Now and then As charged 2.4% On trial 2.2%",
  ]
  expect summary_of(tab)[2] == "$56,732.35"
}

test "no fees and a markup of 4 gain the bank money, except in El Salvador" {
  tab = open_tab("/")
  for method in ["Bank deposit", "Cash pickup", "Mobile wallet"] {
    tab.type("{method} fee", "0")
    tab.type("{method} markup", "4")
  }

  expect headline_of(tab) == "The bank gains $507.80"
  expect on_trial(tab) == ["$0.00", "$57,240.15", "$57,240.15", "$0.00", "91.2%"]

  tab.click("El Salvador")
  expect on_trial(tab) == ["$0.00", "$0.00", "$0.00", "$0.00", "0.0%"]
  expect headline_of(tab) == "The bank gives up $2,937.50"
}

test "one transfer to Guatemala, under each kind of trial" {
  tab = open_tab("/?to=guatemala&by=cash&amounts=1250-1499")
  expect tab.is_visible("1 transfer") and as_charged(tab)[..3] == ["$6.99", "$31.67", "$38.66"]
  tab.type("Cap", "2.5")
  expect on_trial(tab)[..4] == ["$0.83", "$31.67", "$32.50", "$6.50"]
  tab.type("Cap", "2")
  expect on_trial(tab)[..4] == ["$0.00", "$25.00", "$25.00", "$0.00"]

  tab.click("Clear trial")
  tab.type("Cash pickup markup", "1.25")
  expect on_trial(tab)[..3] == ["$6.99", "$15.00", "$21.99"]
  tab.type("Cash pickup fee", "20")
  tab.type("Cap", "2")
  expect on_trial(tab)[..3] == ["$11.00", "$15.00", "$26.00"]
}

test "a free wallet adds to the losses only where and when it was on offer" {
  tab = open_tab("/?to=vietnam&by=cash&wallet_fee=0&wallet_markup=0")
  expect headline_of(tab) == "No change for the bank"
  expect as_charged(tab)[2..4] == ["$2,279.58", "$201.15"]
  expect on_trial(tab)[2..4] == ["$2,279.58", "$693.74"]

  tab.visit("/?to=india&wallet_fee=0&wallet_markup=0")
  expect as_charged(tab)[3] == "$1,019.44" and on_trial(tab)[3] == "$1,019.44"
}

test "a colleague's link opens on the proposal's figures" {
  tab = open_tab("/?to=kenya,mexico&cash_fee=2.50&cash_markup=1.50&cap=5.00")
  expect on_trial(tab) == ["$5,917.94", "$8,908.57", "$14,826.51", "$3,397.51", "69.3%"]
}

test "a pair of bars shares one scale, whichever is the longer" {
  tab = open_tab("/?to=guatemala&by=cash&amounts=1250-1499&cash_fee=50&cash_markup=0")

  // The trial's $50 fills its bar, against a fee of $6.99 and a markup of $31.67.
  widths = ["first-of-type .fee", "first-of-type .markup", "last-of-type .fee"].map(part => {
    tab.attribute(css(".paired:{part}"), "style") else ""
  })

  expect widths == ["width: 14%;", "width: 63.3%;", "width: 100%;"]

  tab.click("Guatemala")
  tab.click("India")
  tab.click("Cash pickup")
  tab.click("Mobile wallet")
  expect tab.count(css("#trial :is(.figures, .paired)")) == 0
}

test "on a phone, nothing in the panel is cut off, even at the dearest prices" {
  set_time_limit(3m)
  dearest = ["bank", "cash", "wallet"].map(method => "{method}_fee=50&{method}_markup=10")
  tab = open_tab(each("/?to=kenya,mexico&by=cash&amounts=100-499&cap=3", "/?{dearest.join("&")}"))
  for width in [390, 320] {
    tab.resize(width, 700)
    expect not tab.overflows_horizontally(css("html"))

    // A table has a box of its own, in which it could scroll sideways.
    for part in ["#trial", ".figures", "#bills > :has(table)"] {
      expect not tab.overflows_horizontally(css(part))
    }

    panel = tab.bounding_box(css("#trial"))
    for box in tab.bounding_boxes(css("#trial :is(input, select, button, tbody td, b, p)")) {
      expect box.x >= panel.x and box.x + box.width <= panel.x + panel.width
    }

    for field in Field.all { expect not tab.overflows_horizontally(field.label) }
  }
}
