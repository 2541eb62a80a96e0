import test_tabs { BrowserTab, css, open_tab }
import ../steps { open_touch_screen, summary_of }

with test_tabs

// The middle of a band's column, in pixels from the chart's left edge.
fn middle_of(tab: BrowserTab, band: Int) -> F64 {
  tab.bounding_box(css("#brush")).width * (F64(band) + 0.5) / 24.0
}

fn hold_across(tab: BrowserTab, from: Int, to: Int) {
  tab.point_at(css("#brush"), middle_of(tab, from), 40.0)
  tab.pointer_down()
  tab.point_at(css("#brush"), middle_of(tab, to), 40.0)
}

fn shown_range(tab: BrowserTab) -> Text { tab.texts(css("#amounts .range")).join("") }

test "each column counts its band's transfers" {
  tab = open_tab("/")
  expect tab.attribute(css("#brush .stacks > :nth-child(8)"), "data-tip")
    == "$100 to $124: 126 by bank deposit, 164 by cash pickup, 58 by mobile wallet"
}

test "a drag selects the bands that it covers, even backward, and stops when it's let go" {
  set_time_limit(120s)
  tab = open_tab("/")
  hold_across(tab, 9, 7)
  tab.pointer_up()
  tab.point_at(css("#brush"), middle_of(tab, 15), 40.0)
  expect shown_range(tab) == "$100 to $199"
  expect summary_of(tab) == ["$7,167.04", "$3,868.78", "$11,035.82", "$2,784.81"]
  expect tab.value("From $100") == "7" and tab.value("Up to $199") == "9"
  tab.click("All amounts")
  expect shown_range(tab) == "$20 to $5,000" and tab.value("From $20") == "0"
}

test "a drag past the edge stops at the last band, and Escape takes it back" {
  set_time_limit(120s)
  tab = open_tab("/")
  hold_across(tab, 17, 24)
  expect shown_range(tab) == "$1,000 to $5,000"
  tab.press("escape")
  tab.point_at(css("#brush"), middle_of(tab, 3), 40.0)
  tab.pointer_up()
  expect shown_range(tab) == "$20 to $5,000"
}

test "a second finger is ignored, and an interrupted touch changes nothing" {
  set_time_limit(120s)
  tab = open_touch_screen("/")
  tab.finger_down(css("#brush"), middle_of(tab, 7), 40.0)
  tab.finger_move(css("#brush"), middle_of(tab, 9), 40.0)
  tab.finger_down(css("#brush"), middle_of(tab, 20), 40.0, finger: 2)
  expect shown_range(tab) == "$100 to $199"
  tab.cancel_touch()
  expect shown_range(tab) == "$20 to $5,000"
}

test "a tap selects one band, but not until the finger lifts" {
  set_time_limit(120s)
  tab = open_touch_screen("/")
  tab.finger_down(css("#brush"), middle_of(tab, 7), 40.0)
  expect shown_range(tab) == "$20 to $5,000"
  tab.finger_up()
  expect shown_range(tab) == "$100 to $124"
}

test "the slider selects amounts too, and there's a way out of an empty selection" {
  tab = open_tab("/")
  tab.type("Up to $5,000", "0")
  tab.click("India")
  expect shown_range(tab) == "$20 to $24"
  expect tab.is_visible("No transfers match these choices. Widen them, or press Show all.")
  tab.click("Show all")
  expect tab.value("Up to $5,000") == "23" and tab.count(css(".empty")) == 0
}

test "the histogram follows the destinations, and veils just the bands outside the brush" {
  tab = open_tab("/")
  tab.click("Kenya")
  tab.type("From $20", "12")
  tab.type("Up to $5,000", "17")
  expect tab.attribute(css("#brush .stacks > :nth-child(8)"), "data-tip")
    == "$100 to $124: 6 by bank deposit, 20 by cash pickup, 32 by mobile wallet"
  expect tab.attribute(css(".veil.before"), "style") == "width: 50%;"
  expect tab.attribute(css(".veil.after"), "style") == "left: 75%;"
}

test "the histogram follows the methods" {
  tab = open_tab("/")
  tab.click("Cash pickup")
  expect tab.attribute(css("#brush .stacks > :nth-child(8)"), "data-tip")
    == "$100 to $124: 0 by bank deposit, 164 by cash pickup, 0 by mobile wallet"
}
