// The figures that are written out in the page tests were worked out apart from this program, with
// exact fractions, from the sample's amounts, fees and rates. The rest come from model.tests.
import test_tabs { css, open_tab }
import ./rules/market { Destination }
import ./steps { find_customer, summary_of }

test "the page opens on the whole year's totals" with test_tabs {
  tab = open_tab("/")
  expect summary_of(tab) == ["$23,918.00", "$32,814.35", "$56,732.35", "$12,687.23"]
  expect tab.is_visible("3.6% of what was sent") and tab.is_visible("on 2,538 of 4,265 transfers")
  expect tab.texts(css(".summary b")) == ["$1,591,178.00", "$1,534,445.65"]
}

test "the page fits a small phone, a tablet and a small laptop" with test_tabs {
  set_time_limit(120s)
  tab = open_tab("/")
  for width in [340, 700, 980] {
    tab.resize(width, 800)
    expect not tab.overflows_horizontally(css("html"))
  }
}

test "a link to a panel keeps the selection" with test_tabs {
  tab = open_tab("/")
  tab.click("India")
  tab.click("which method is cheapest")
  expect tab.is_visible("353 transfers")
}

test "random use never breaks the page" with test_tabs {
  set_time_limit(5m)
  open_tab("/").run_random_steps(80)
}

// A selection can take panels off the page, and a var inside a view goes when the view does.
test "whatever is selected in between, Show all brings the page back as it was set up"
    with test_tabs {
  set_time_limit(120s)
  tab = open_tab("/")
  tab.type("Compare at", "900")
  tab.click("Count the hidden markup")
  find_customer(tab, "or")
  tab.click(css("#customers th button", text: "Lost"))
  tab.type(css("#customers label select:has([value='100'])"), "25")
  tab.type("Day", "100")
  tab.click(css("#strip-vietnam"))
  tab.type("Dollars to send", "750")
  before = tab.screen()

  var counts = List<Int>()
  for destination in Destination.all {
    tab.type("Up to $5,000", "4")
    tab.click(destination.label)
    counts.push(tab.count(css("#customers")))
    tab.click("Show all")
    expect tab.screen() == before
  }

  expect counts.has(0) and counts.has(1)
}

test "no chart takes a right click, or a press that began elsewhere, for a click" with test_tabs {
  set_time_limit(120s)
  tab = open_tab("/")
  panels = ["#amounts", "#curves", "#seasons", "#cheapest"]
  expect tab.count(css(".plot")) == panels.size

  for panel in panels {
    chart = css("{panel} .area")
    tab.hover(chart)
    before = tab.texts(css("main"))
    tab.right_click(chart)
    expect tab.texts(css("main")) == before

    tab.hover(css("{panel} h2"))
    tab.pointer_down()
    tab.hover(chart)
    tab.pointer_up()
    expect tab.texts(css("main")) == before
  }
}

// A strip's segments are left out. Enter on a strip lists the same amounts as break-evens.
test "Tab and the arrow keys bring up every tooltip that a mouse can" with test_tabs {
  set_time_limit(3m)
  (key, start, finish) = each(
    ("tab", "who pays the most", "Dollars to send"),
    ("shift+tab", "Dollars to send", "who pays the most"),
  )

  // The window is so short that the page scrolls to each chart, from above or from below.
  tab = open_tab("/")
  tab.resize(700, 240)
  expect tab.bounding_box(css("#amounts")).y > 240.0
  tab.focus(start)
  var tips = Set<Text>()

  // A date field isn't :focus while the button inside it, for its calendar, has the focus.
  focused = css(":focus, [type=date]:focus-within")
  while not tab.is_focused(finish) {
    tab.press(key)
    if tab.count(css("[data-tip]:focus")) == 0 { expect tab.texts(css("[role=tooltip]")) == [] }
    while tab.attribute(focused, "data-tip") is some(tip) and not tips.has(tip) {
      test_tabs.wait(500ms)
      expect tab.texts(css("[role=tooltip]")) == [tip]
      tips.add(tip)
      tab.press("right")
    }
  }

  expect tips.size == tab.count(css("[data-tip]:not(.segment)")) and tips.size > 0
}
