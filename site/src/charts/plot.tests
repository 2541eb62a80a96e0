import test_tabs { BrowserTab, css, open_tab }

with test_tabs

const panels: List<Text> = ["#amounts", "#curves", "#seasons", "#cheapest"]

// The least space between two neighboring labels along a chart's foot, in pixels.
fn least_gap(tab: BrowserTab, panel: Str) -> F64 {
  boxes = tab.bounding_boxes(css("{panel} .across span"))
  gaps = List.filled_by(boxes.size - 1, i => boxes[i + 1].x - boxes[i].x - boxes[i].width)
  gaps.min() else panic("an axis needs two labels")
}

test "on a small phone, there's clear space between each chart's labels" {
  set_time_limit(120s)
  tab = open_tab("/")
  for width in [340, 320] {
    tab.resize(width, 800)
    for panel in panels { expect least_gap(tab, panel) >= 3.0 }
  }
}
