import test_tabs { BrowserTab, css, open_blank_tab, open_tab, wait }

with test_tabs

fn open_phone(width: Int) -> BrowserTab {
  tab = open_blank_tab()
  tab.add_touch_screen()
  tab.resize(width, 800)
  tab.visit("/")
  tab
}

// The first column is number 1.
fn column(panel: Str, number: Int) -> Text { css("{panel} .stacks > :nth-child({number})") }

fn tips(tab: BrowserTab) -> List<Text> { tab.texts(css("[role=tooltip]")) }

test "a tap shows a column's figures, and on the histogram it selects that bar too" {
  set_time_limit(120s)
  tab = open_phone(390)
  tab.tap(column("#seasons", 12))
  expect tips(tab)
    == ["Dec: $53,980 by bank deposit, $90,020 by cash pickup, $39,515 by mobile wallet"]
  tab.tap(column("#amounts", 10))
  expect tips(tab)
    == ["$150 to $199: 190 by bank deposit, 250 by cash pickup, 171 by mobile wallet"]
  expect tab.is_visible("611 transfers") and tab.texts(css(".total .figure")) == ["$5,411.17"]
}
