import test_tabs { BrowserTab, css, open_tab, wait }
import ../steps { open_touch_screen }

with test_tabs

// The first column is number 1.
fn column(panel: Str, number: Int) -> Text { css("{panel} .stacks > :nth-child({number})") }

fn tips(tab: BrowserTab) -> List<Text> { tab.texts(css("[role=tooltip]")) }

test "a tap shows a column's figures, and on the histogram it selects that bar too" {
  set_time_limit(120s)
  tab = open_touch_screen("/", width: 390)
  tab.tap(column("#seasons", 12))
  expect tips(tab)
    == ["Dec: $53,980 by bank deposit, $90,020 by cash pickup, $39,515 by mobile wallet"]
  tab.tap(column("#amounts", 10))
  expect tips(tab)
    == ["$150 to $199: 190 by bank deposit, 250 by cash pickup, 171 by mobile wallet"]
  expect tab.is_visible("611 transfers") and tab.texts(css(".total .figure")) == ["$5,411.17"]
}

fn is_tip_on_screen(tab: BrowserTab, width: Int) -> Bool {
  box = tab.bounding_box(css("[role=tooltip]"))
  0.0 <= box.x <= F64(width) - box.width and 0.0 <= box.y <= 800.0 - box.height
}

// A strip's segments are left out. A tap on a strip lists the same amounts as break-evens.
test "a tap brings up every tooltip that a mouse can, alone and wholly on screen" {
  set_time_limit(3m)
  tab = open_touch_screen("/", width: 320)
  var tapped = 0
  for panel in ["#seasons", "#amounts"] {
    for number in 1..=tab.count(css("{panel} [data-tip]")) {
      tab.tap(column(panel, number))
      expect tips(tab).size == 1 and is_tip_on_screen(tab, 320)
      wait(500ms)
      expect tips(tab) == [tab.attribute(column(panel, number), "data-tip") else ""]
      tapped += 1
    }
  }

  expect tapped == tab.count(css("[data-tip]:not(.segment)")) and tapped > 0
}

test "a tapped column's figures stay until the next tap or change of selection" {
  set_time_limit(120s)
  panel = each("#seasons", "#amounts")
  tab = open_touch_screen("/", width: 390)
  bar = column(panel, 10)
  tab.tap(bar)
  shown = tips(tab)
  expect shown.size == 1

  // A finger that scrolls the page isn't a tap, even if it starts on another column.
  top = tab.bounding_box(bar).y
  tab.finger_down(column(panel, 3), 4.0, 40.0)
  tab.finger_move(column(panel, 3), 4.0, -160.0)
  tab.finger_up()
  wait(5s)
  expect tab.bounding_box(bar).y < top and tips(tab) == shown and is_tip_on_screen(tab, 390)

  tab.tap(bar)
  expect tips(tab) == shown
  tab.tap(css("h1"))
  expect tips(tab).is_empty()

  tab.tap(bar)
  expect tips(tab) == shown
  for _ in 0..2 {
    tab.press_in("Kenya", "enter")
    expect tips(tab).is_empty()
  }
}

test "a tapped bar's figures leave the slider and the button in view" {
  set_time_limit(120s)
  tab = open_touch_screen("/", width: 390)

  // This scrolls the page, which decides whether the figures go above the chart or below it.
  tab.tap(css(each("#amounts h2", "#curves .finding")))
  tab.tap(column("#amounts", 10))
  tip = tab.bounding_box(css("#pinned-tip"))
  expect not tip.overlaps(tab.bounding_box(css(".thumbs")))
  expect not tip.overlaps(tab.bounding_box("All amounts"))
}

test "a finger that drags across the histogram selects amounts, and leaves no figures" {
  set_time_limit(120s)
  tab = open_touch_screen("/", width: 390)
  tab.tap(column("#amounts", 3))
  expect tips(tab).size == 1
  width = tab.bounding_box(column("#amounts", 8)).width
  tab.finger_down(column("#amounts", 8), 0.5 * width, 40.0)
  tab.finger_move(column("#amounts", 8), 4.5 * width, 40.0)
  expect tips(tab).is_empty()
  tab.finger_up()
  expect tips(tab).is_empty() and tab.texts(css("#amounts .range")) == ["$100 to $299"]
}

test "when Tab scrolls the page to a column, its figures show at once" {
  set_time_limit(120s)
  tab = open_tab("/")
  tab.resize(1360, 500)
  tab.focus("Count the hidden markup")
  wait(1s)
  top = tab.bounding_box(css("#seasons")).y
  while tab.count(css("#seasons :focus")) == 0 { tab.press("tab") }
  wait(1s)
  expect tab.bounding_box(css("#seasons")).y < top
  expect tips(tab)
    == ["Jan: $51,560 by bank deposit, $56,200 by cash pickup, $22,135 by mobile wallet"]
}

test "the focused column's figures go at Escape or the wheel, and give way to the mouse" {
  set_time_limit(120s)
  tab = open_tab("/")
  tab.focus("From $20")
  tab.press("shift+tab")
  wait(1s)
  expect tips(tab) == ["$20 to $24: 0 by bank deposit, 0 by cash pickup, 0 by mobile wallet"]
  tab.press("escape")
  wait(1s)
  expect tips(tab).is_empty()

  tab.press("right")
  expect tips(tab).size == 1
  tab.hover(column("#amounts", 10))
  wait(1s)
  expect tips(tab)
    == ["$150 to $199: 190 by bank deposit, 250 by cash pickup, 171 by mobile wallet"]

  tab.hover(css("h1"))
  tab.press("right")
  expect tips(tab).size == 1
  tab.scroll_by(css("h1"), 0.0, 100.0)
  wait(1s)
  expect tips(tab).is_empty()
}

test "a mouse's click on a column leaves no figures behind" {
  set_time_limit(120s)
  tab = open_tab("/")
  tab.click(column("#amounts", 10))
  tab.hover(css("h1"))
  wait(1s)
  expect tab.is_visible("611 transfers") and tips(tab).is_empty()
}
