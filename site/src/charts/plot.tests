import random
import test_tabs { BrowserTab, css, open_tab }
import ../rules/bands { band_count }

with test_tabs

const panels: List<Text> = ["#amounts", "#curves", "#seasons", "#cheapest"]

// The least space between two neighboring labels along a chart's foot, in pixels.
fn least_gap(tab: BrowserTab, panel: Str) -> F64 {
  boxes = tab.bounding_boxes(css("{panel} .across span"))
  gaps = List.filled_by(boxes.size - 1, i => boxes[i + 1].x - boxes[i].x - boxes[i].width)
  gaps.min() else panic("an axis needs two labels")
}

test "on a small phone, there's clear space between each chart's labels" {
  set_time_limit(120s)
  tab = open_tab("/")
  for width in [340, 320] {
    tab.resize(width, 800)
    for panel in panels { expect least_gap(tab, panel) >= 3.0 }
  }
}

fn check_axes(tab: BrowserTab) {
  for panel in panels {
    expect least_gap(tab, panel) >= 3.0
    boxes = tab.bounding_boxes(css("{panel} .plot :is(.up, .across) span"))
    for i, box in boxes { expect not boxes[..i].any(other => other.overlaps(box)) }
  }
}

test "no two labels on a chart touch, at any width from 320 pixels up" {
  set_time_limit(5m)
  tab = open_tab("/")
  expect tab.count(css(".plot")) == panels.size
  var width = 320
  while width < 1500 {
    tab.resize(width, 800)
    check_axes(tab)
    width += width / 30
  }
}

// The brush changes which amounts are labeled, and how high each chart goes.
test "no two labels on a chart touch, whichever amounts are chosen" {
  set_time_limit(8m)
  tab = open_tab("/")
  var rng = random.new(1)
  for _ in 0..40 {
    // The first three bands have too few transfers to be sure of a chart by themselves.
    last = 3 + rng.below(band_count - 3)
    tab.type(css("#amounts input[aria-label^=From]"), "0")
    tab.type(css("#amounts input[aria-label^=Up]"), "{last}")
    tab.type(css("#amounts input[aria-label^=From]"), "{rng.below(last + 1)}")
    for width in [320, 320 + rng.below(240)] {
      tab.resize(width, 800)
      check_axes(tab)
    }
  }
}

test "labels are left out only where room is short" {
  set_time_limit(120s)
  tab = open_tab("/")
  tab.resize(320, 800)
  expect tab.texts(css("#seasons .across span")).join(" ") == "Jan Mar May Jul Sep Nov"
  tab.resize(390, 800)

  // Measuring moves this test to Chromium. The simulated browser misjudges a container's ems.
  expect tab.bounding_boxes(css("#seasons .across span")).size == 12
  expect tab.texts(css("#amounts .across span")).join(" ")
    == "$20 $50 $100 $200 $500 $1,000 $2,000 $5,000"
}
